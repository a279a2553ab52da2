retries 15
link a b
at 10 send a b
at 24 link a b loss 100
at 24 send a b
at 27 link a b delay 3 loss 100
at 30 send a b
end 40
