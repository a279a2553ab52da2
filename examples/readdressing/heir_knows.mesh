link a b delay 8
link b c
link c d delay 4
link a g
at 40 send c g
at 40 send d g
at 130 cut a g
at 150 link d g delay 4
at 170 link a d
at 168 send c g
end 190
