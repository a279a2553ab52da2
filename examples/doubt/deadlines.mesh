link r s
link s g
at 20 send s g
at 30 cut r s
at 30 cut s g
at 30 link r g
at 105 send s g
at 105 send s g
at 106 send s g
at 300 send s g
at 700 link r s
end 780
