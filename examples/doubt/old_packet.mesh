link r s
link r p
link p g
link s k
link k g delay 30
at 100 send s g
at 183 send g s
at 200 link r g
at 208 send s g
at 215 send s g every 1 until 218
end 300
