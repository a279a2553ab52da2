link r x
link a b
link b g
link a s delay 8
retries 2
at 30 send s g
at 30 send a g
at 70 link r a
at 76 send s g
end 120
