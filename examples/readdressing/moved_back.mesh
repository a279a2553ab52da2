link a b
link b c delay 8
link b g delay 8
at 40 send a g
at 40 send b g
at 40 send c g
at 70 cut b g
at 95 link c g
at 105 link b g
at 110 send a g
end 130
