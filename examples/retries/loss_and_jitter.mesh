seed 2
link r a jitter 2 loss 20 retries 2
link r b delay 2 jitter 3 loss 15
link a c jitter 1 loss 30 retries 1
at 60 send c b every 10 until 130
at 150 link r a
at 150 link r b
at 150 link a c
end 200
