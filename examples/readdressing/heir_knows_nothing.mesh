link a b
link b g
link a c
link c d
link d g
link a s delay 8
at 30 send s g
at 30 send b g
at 70 cut b g
at 108 link b n
at 110 send s g
end 130
