link a b
link b c
at 54 crash b
at 54 start b
end 70
