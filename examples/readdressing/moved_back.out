    2  b moves from b to a.1
   16  c moves from c to a.1.2
   16  g moves from g to a.1.3
   48  g learns that b is at a.1
   49  g learns that a is at a
   56  b learns that g is at a.1.3
   56  g learns that c is at a.1.2
   58  a learns that g is at a.1.3
   64  packet 2 from b to g arrives in 1 hop (shortest 1, tree 1): b g
   67  packet 1 from a to g arrives in 2 hops (shortest 2, tree 2): a b g
   70  * the link between b and g is cut
   72  c learns that g is at a.1.3
   80  packet 3 from c to g is lost: the link between b and g is cut
   95  * c is linked to g
  101  g moves from a.1.3 to g
  102  g moves from g to a.1.2.2
  103  c learns that g is at a.1.2.2
  105  * b is linked to g
  111  b learns that g is at a.1.2.2
  111  b readdresses packet 4 from a.1.3 to a.1.2.2
  112  a learns that g is at a.1.2.2
  113  g moves from a.1.2.2 to a.1.3
  114  b learns that g is at a.1.3
  114  c learns that g is at a.1.3
  115  a learns that g is at a.1.3
  119  c readdresses packet 4 from a.1.2.2 to a.1.3
  120  packet 4 from a to g arrives in 3 hops (shortest 2, tree 2): a b c g

node  address  parent  neighbors  correspondents
a     a        -               1               1
b     a.1      a               3               1
c     a.1.2    b               2               1
g     a.1.3    b               2               3

Address changes: 6
Packets: 4
  delivered: 3
  refused as stale: 0
  dropped with no route: 0
  lost to faults: 1
  given up with no address: 0
  unfinished at the end: 0
Readdressed packets: 1
Paths: 2 of 3 were the shortest possible
  hops: 6 taken, 5 at best, 5 by the tree alone
  stretch: 1.20 overall, 1.50 at worst
At the end: 4 nodes, 1 root
  most neighbors: 3
  most correspondents: 3
  deepest address: 2
Messages: 96 adverts, 12 lookups, 23 notices and answers, 8 traffic
