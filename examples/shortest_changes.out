    2  b moves from b to r.1
    2  d moves from d to r.2
   40  a moves from a to r.1.2
   82  d learns that a is at r.1.2
  104  a learns that d is at r.2
  126  packet 1 from a to d arrives in 3 hops (shortest 3, tree 3): a b r d
  151  * b is linked to d
  171  packet 2 from a to d arrives in 2 hops (shortest 3, tree 3): a b d
  210  * the link between b and d is cut
  210  * the link between r and d is cut
  211  * b is linked to d
  231  packet 3 from a to d arrives in 2 hops (shortest none, tree 3): a b d

node  address  parent  neighbors  correspondents
r     r        -               2               0
b     r.1      r               3               0
d     r.2      r               2               1
a     r.1.2    b               1               1

Address changes: 3
Packets: 3
  delivered: 3
  refused as stale: 0
  dropped with no route: 0
  lost to faults: 0
  given up with no address: 0
  unfinished at the end: 0
Paths: 2 of 2 were the shortest possible
  hops: 5 taken, 6 at best, 6 by the tree alone
  stretch: 0.83 overall, 1.00 at worst
At the end: 4 nodes, 1 root
  most neighbors: 3
  most correspondents: 1
  deepest address: 2
Messages: 172 adverts, 6 lookups, 6 notices and answers, 7 traffic
