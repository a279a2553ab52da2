retries 3
link a b
link b c
at 10 send a c
at 33 send a c
at 34 link a b loss 100
at 35 link a b
end 45
