link a b delay 8
link b c
link c g
link a g
at 40 send a g
at 40 send c g
at 145 cut a g
at 155 cut c g
at 185 link b g
at 195 cut b g
at 216 send c g
at 250 send c g
end 280
