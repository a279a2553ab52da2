    2  b moves from b to a.1
    2  c moves from c to b.2
    3  c moves from b.2 to a.1.2
   54  * b crashes
   54  * b starts again, as its own root
   55  c moves from a.1.2 to b.1
   62  b moves from b to a.1
   63  c moves from b.1 to a.1.1

node  address  parent  neighbors  correspondents
a     a        -               1               0
b     a.1      a               2               0
c     a.1.1    b               1               0

Address changes: 6
Packets: 0
  delivered: 0
  refused as stale: 0
  dropped with no route: 0
  lost to faults: 0
  given up with no address: 0
  unfinished at the end: 0
Paths: none to compare
At the end: 3 nodes, 1 root
  most neighbors: 2
  most correspondents: 0
  deepest address: 2
Messages: 39 adverts, 0 lookups, 0 notices and answers, 0 traffic
