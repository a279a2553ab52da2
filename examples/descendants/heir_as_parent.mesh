link r a
at 20 cut r a
at 70 link r h
at 90 link h a
at 100 send a r
end 120
