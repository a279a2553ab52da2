    4  c moves from c to a.1
    5  b moves from b to r.1
   14  a moves from a to r.2
   15  c moves from a.1 to r.2.1
   68  b learns that c is at r.2.1
   74  c learns that b is at r.1
   79  packet 2 from c to b is lost between r and b
   83  packet 1 from c to b arrives in 3 hops (shortest 3, tree 3): c a r b
   93  packet 3 from c to b arrives in 3 hops (shortest 3, tree 3): c a r b
   96  packet 4 from c to b arrives in 3 hops (shortest 3, tree 3): c a r b
  105  packet 5 from c to b arrives in 3 hops (shortest 3, tree 3): c a r b
  118  packet 6 from c to b arrives in 3 hops (shortest 3, tree 3): c a r b
  128  packet 7 from c to b is lost between c and a after 2 tries
  137  packet 8 from c to b arrives in 3 hops (shortest 3, tree 3): c a r b
  150  * r is linked to a
  150  * r is linked to b
  150  * a is linked to c

node  address  parent  neighbors  correspondents
r     r        -               2               0
a     r.2      r               2               0
b     r.1      r               1               1
c     r.2.1    a               1               1

Address changes: 4
Packets: 8
  delivered: 6
  refused as stale: 0
  dropped with no route: 0
  lost to faults: 2
  given up with no address: 0
  unfinished at the end: 0
Paths: 6 of 6 were the shortest possible
  hops: 18 taken, 18 at best, 18 by the tree alone
  stretch: 1.00 overall, 1.00 at worst
At the end: 4 nodes, 1 root
  most neighbors: 2
  most correspondents: 1
  deepest address: 2
Messages: 150 adverts, 3 lookups, 3 notices and answers, 22 traffic
Repeats: 6
  acknowledgments: 20
  discarded: 2
  abandoned: 3
  most held: 3
  most repeats: a c (4)
