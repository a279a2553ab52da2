at 200 link a b
at 200 link b x
link x y
link y z
link x z delay 50
at 215 cut b x
end 400
