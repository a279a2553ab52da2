link a b
link a c
link a d
at 20 send a b every 5 until 30
at 20 send a c every 10 until 30
at 30 send a d
end 40
