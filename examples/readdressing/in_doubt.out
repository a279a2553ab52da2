    2  c moves from c to b.1
    2  g moves from g to a.1
    3  b moves from b to a.1.2
    4  c moves from b.1 to a.1.2.1
   16  b moves from a.1.2 to a.2
   17  c moves from a.1.2.1 to a.2.1
   41  g learns that a is at a
   42  a learns that g is at a.1
   43  packet 1 from a to g arrives in 1 hop (shortest 1, tree 1): a g
   50  g learns that c is at a.2.1
   52  c learns that g is at a.1
   54  packet 2 from c to g arrives in 2 hops (shortest 2, tree 3): c b g
   75  * the link between a and g is cut
  105  * a is linked to c
  109  c moves from a.2.1 to a.3
  110  g moves from a.1 to a.2.2
  115  * the link between b and g is cut
  119  a learns that g is at a.2.2
  148  g moves from a.2.2 to g
  154  packet 3 from a to g is dropped by b: no neighbor is nearer a.2.2
  168  packet 4 from c to g is dropped by a: no neighbor is nearer a.1

node  address  parent  neighbors  correspondents
a     a        -               2               1
b     a.2      a               2               0
c     a.3      a               2               1
g     g        -               0               2

Address changes: 9
Packets: 4
  delivered: 2
  refused as stale: 0
  dropped with no route: 2
  lost to faults: 0
  given up with no address: 0
  unfinished at the end: 0
Paths: 2 of 2 were the shortest possible
  hops: 3 taken, 3 at best, 4 by the tree alone
  stretch: 1.00 overall, 1.00 at worst
At the end: 4 nodes, 2 roots
  most neighbors: 2
  most correspondents: 2
  deepest address: 1
Messages: 159 adverts, 13 lookups, 12 notices and answers, 5 traffic
