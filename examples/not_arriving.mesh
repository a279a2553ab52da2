link r a
link r b
link a c
at 10 send c b
at 10 send c r
at 30 link a c loss 100
at 30 send c b
at 31 link a c
at 31 send c b
at 33 cut r b
at 50 crash r
at 50 send c r
at 50 send r c
at 83 send c r
at 690 send c b
at 100 send a b
end 700
