link a b delay 2 retries 2
link a c delay 5 retries 15
at 20 send a b
at 20 send a c
at 50 cut a b
at 50 cut a c
at 53 send a b
at 53 send a c
end 110
