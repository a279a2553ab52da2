link r s
link r g
at 20 send s g
at 30 cut r s
at 30 cut r g
at 80 link r g
at 100 send s g every 1 until 103
at 200 link r s
end 260
