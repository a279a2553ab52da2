link a b delay 4
link b c delay 8
link c g
link a c delay 8
at 40 send a g
at 40 send c g
at 70 cut a c
at 90 cut c g
at 90 link a g delay 4
at 115 cut a g
at 140 send c g
end 170
