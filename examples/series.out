    2  b moves from b to a.1
    2  c moves from c to a.2
    2  d moves from d to a.3
   21  b learns that a is at a
   21  c learns that a is at a
   22  a learns that b is at a.1
   22  a learns that c is at a.2
   23  packet 1 from a to b arrives in 1 hop (shortest 1, tree 1): a b
   23  packet 2 from a to c arrives in 1 hop (shortest 1, tree 1): a c
   26  packet 3 from a to b arrives in 1 hop (shortest 1, tree 1): a b
   31  packet 5 from a to b arrives in 1 hop (shortest 1, tree 1): a b
   31  packet 6 from a to c arrives in 1 hop (shortest 1, tree 1): a c
   31  d learns that a is at a
   32  a learns that d is at a.3
   33  packet 4 from a to d arrives in 1 hop (shortest 1, tree 1): a d

node  address  parent  neighbors  correspondents
a     a        -               3               3
b     a.1      a               1               1
c     a.2      a               1               1
d     a.3      a               1               1

Address changes: 3
Packets: 6
  delivered: 6
  refused as stale: 0
  dropped with no route: 0
  lost to faults: 0
  given up with no address: 0
  unfinished at the end: 0
Paths: 6 of 6 were the shortest possible
  hops: 6 taken, 6 at best, 6 by the tree alone
  stretch: 1.00 overall, 1.00 at worst
At the end: 4 nodes, 1 root
  most neighbors: 3
  most correspondents: 3
  deepest address: 1
Messages: 33 adverts, 9 lookups, 3 notices and answers, 6 traffic
