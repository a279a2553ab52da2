    2  b moves from b to a.1
    2  g moves from g to b.2
    2  c moves from c to a.2
    2  d moves from d to g.2
    3  g moves from b.2 to a.1.2
    3  d moves from g.2 to a.2.2
   16  s moves from s to a.3
   31  g learns that b is at a.1
   32  b learns that g is at a.1.2
   33  packet 2 from b to g arrives in 1 hop (shortest 1, tree 1): b g
   40  g learns that s is at a.3
   50  s learns that g is at a.1.2
   60  packet 1 from s to g arrives in 3 hops (shortest 3, tree 3): s a b g
   70  * the link between b and g is cut
  101  g moves from a.1.2 to a.2.2.1
  105  b learns that g is at a.2.2.1
  108  * b is linked to n
  112  s learns that g is at a.2.2.1
  112  n moves from n to a.1.2
  120  packet 3 from s to g is refused by n, which now holds a.1.2

node  address  parent  neighbors  correspondents
a     a        -               3               0
b     a.1      a               2               1
g     a.2.2.1  d               1               2
c     a.2      a               2               0
d     a.2.2    c               2               0
s     a.3      a               1               1
n     a.1.2    b               1               0

Address changes: 9
Packets: 3
  delivered: 2
  refused as stale: 1
  dropped with no route: 0
  lost to faults: 0
  given up with no address: 0
  unfinished at the end: 0
Paths: 2 of 2 were the shortest possible
  hops: 4 taken, 4 at best, 4 by the tree alone
  stretch: 1.00 overall, 1.00 at worst
At the end: 7 nodes, 1 root
  most neighbors: 3
  most correspondents: 2
  deepest address: 3
Messages: 187 adverts, 16 lookups, 23 notices and answers, 7 traffic
