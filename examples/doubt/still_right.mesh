link r s
link r p
link p g
link g c
link s c delay 15
at 20 send s g
at 100 cut g c
at 121 send s g
at 170 send g s
at 190 send s g
end 220
