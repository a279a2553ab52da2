    2  a moves from a to r.1
    2  b moves from b to r.2
    2  c moves from c to a.2
    2  d moves from d to b.2
    3  c moves from a.2 to r.1.2
    3  d moves from b.2 to r.2.2
   22  c learns that r is at r
   23  d learns that a is at r.1
   24  r learns that c is at r.1.2
   24  d learns that c is at r.1.2
   25  a learns that d is at r.2.2
   25  c learns that d is at r.2.2
   26  packet 3 from r to c arrives in 2 hops (shortest 2, tree 2): r a c
   26  packet 1 from c to d arrives in 1 hop (shortest 1, tree 4): c d
   28  packet 2 from a to d arrives in 3 hops (shortest 2, tree 3): a r b d

node  address  parent  neighbors  correspondents
r     r        -               2               1
a     r.1      r               2               1
b     r.2      r               2               0
c     r.1.2    a               2               2
d     r.2.2    b               2               2

Address changes: 6
Packets: 3
  delivered: 3
  refused as stale: 0
  dropped with no route: 0
  lost to faults: 0
  given up with no address: 0
  unfinished at the end: 0
Paths: 2 of 3 were the shortest possible
  hops: 6 taken, 5 at best, 9 by the tree alone
  stretch: 1.20 overall, 1.50 at worst
At the end: 5 nodes, 1 root
  most neighbors: 2
  most correspondents: 2
  deepest address: 2
Messages: 62 adverts, 12 lookups, 5 notices and answers, 6 traffic
