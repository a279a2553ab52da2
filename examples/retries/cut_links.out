    4  b moves from b to a.1
   10  c moves from c to a.2
   22  b learns that a is at a
   24  a learns that b is at a.1
   25  c learns that a is at a
   26  packet 1 from a to b arrives in 1 hop (shortest 1, tree 1): a b
   30  a learns that c is at a.2
   35  packet 2 from a to c arrives in 1 hop (shortest 1, tree 1): a c
   50  * the link between a and b is cut
   50  * the link between a and c is cut
   65  packet 3 from a to b is lost between a and b after 3 tries
   81  c moves from a.2 to c
   88  b moves from a.1 to b
   93  packet 4 from a to c is lost between a and c after 4 tries

node  address  parent  neighbors  correspondents
a     a        -               0               2
b     b        -               0               1
c     c        -               0               1

Address changes: 4
Packets: 4
  delivered: 2
  refused as stale: 0
  dropped with no route: 0
  lost to faults: 2
  given up with no address: 0
  unfinished at the end: 0
Paths: 2 of 2 were the shortest possible
  hops: 2 taken, 2 at best, 2 by the tree alone
  stretch: 1.00 overall, 1.00 at worst
At the end: 3 nodes, 3 roots
  most neighbors: 0
  most correspondents: 2
  deepest address: 0
Messages: 28 adverts, 4 lookups, 2 notices and answers, 4 traffic
Repeats: 5
  acknowledgments: 8
  discarded: 0
  abandoned: 2
  most held: 4
  most repeats: a c (3)
