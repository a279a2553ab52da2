    2  y moves from y to x.1
    2  z moves from z to y.2
    3  z moves from y.2 to x.1.2
  200  * a is linked to b
  200  * b is linked to x
  202  b moves from b to a.1
  202  x moves from x to b.2
  203  x moves from b.2 to a.1.2
  203  y moves from x.1 to b.2.1
  204  y moves from b.2.1 to a.1.2.1
  204  z moves from x.1.2 to b.2.1.2
  205  z moves from b.2.1.2 to a.1.2.1.2
  215  * the link between b and x is cut
  254  x moves from a.1.2 to x
  255  y moves from a.1.2.1 to x.1
  256  z moves from a.1.2.1.2 to x.1.2
  263  z moves from x.1.2 to a.1.2.2
  304  z moves from a.1.2.2 to x.2

node  address  parent  neighbors  correspondents
a     a        -               1               0
b     a.1      a               1               0
x     x        -               2               0
y     x.1      x               2               0
z     x.2      x               2               0

Address changes: 15
Packets: 0
  delivered: 0
  refused as stale: 0
  dropped with no route: 0
  lost to faults: 0
  given up with no address: 0
  unfinished at the end: 0
Paths: none to compare
At the end: 5 nodes, 2 roots
  most neighbors: 2
  most correspondents: 0
  deepest address: 1
Messages: 332 adverts, 0 lookups, 0 notices and answers, 0 traffic
