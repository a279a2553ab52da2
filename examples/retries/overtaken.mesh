retries 3
link a b
link b c
at 10 send a c
at 30 link b c loss 100
at 30 send a c
at 34 link b c
at 33 send a c
end 45
