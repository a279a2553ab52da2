retries 5
link a b
at 10 send b a
at 25 link a b loss 100
at 25 send b a
at 26 crash b
at 27 link a b
at 27 start b
at 32 send b a
end 45
