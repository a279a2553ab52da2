at 200 link n0 n1
at 200 link n1 n2
at 200 link n2 n3
at 200 link n3 n4
at 200 link n4 n5
at 200 link n5 n6
at 200 link n6 n7
at 200 link n7 n8
at 200 link n8 n9
at 200 link n9 n10
at 200 link n10 n11
at 200 link n11 n12
at 200 link n12 n13
at 200 link n13 n14
at 200 link n14 n15
at 200 link n15 n16
at 200 link n16 n17
at 200 link n17 n18
at 200 link n18 n19
at 200 link n19 n20
at 200 link n20 n21
at 200 link n21 n22
at 200 link n22 n23
at 200 link n23 n24
at 200 link n24 n25
at 200 link n25 n26
at 200 link n26 n27
at 200 link n27 n28
at 200 link n28 n29
at 200 link n29 n30
at 200 link n30 n31
at 200 link n31 n32
at 200 link n32 n33
at 200 link n33 n34
at 200 link n34 n35
at 200 link n35 n36
at 200 link n36 n37
at 200 link n37 n38
at 200 link n38 n39
at 200 link n39 x
link x y delay 60
at 250 cut n39 x
end 6000
