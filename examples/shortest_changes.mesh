link r b
link r d
link a b delay 20
at 60 send a d
at 150 send a d
at 151 link b d
at 210 cut b d
at 210 cut r d
at 210 send a d
at 211 link b d
end 240
