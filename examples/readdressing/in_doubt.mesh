link a b delay 8
link b c
link a g
link b g
at 40 send a g
at 40 send c g
at 75 cut a g
at 105 link a c
at 115 cut b g
at 146 send a g
at 167 send c g
end 190
