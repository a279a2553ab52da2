link a b retries 2
at 10 send a b
at 25 send a b
at 26 link a b loss 100 retries 2
at 27 link a b retries 2
at 27 crash b
at 27 start b
at 35 send a b
end 45
