link r s
link s g
at 20 send s g
at 30 cut r s
at 30 cut s g
at 30 link r g
at 100 send s g every 1 until 104
at 200 link r s
end 260
