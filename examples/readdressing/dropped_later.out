    2  c moves from c to b.1
    2  g moves from g to a.1
    3  c moves from b.1 to a.1.2
    4  b moves from b to a.1.2.1
   16  b moves from a.1.2.1 to a.2
   41  g learns that a is at a
   41  g learns that c is at a.1.2
   42  a learns that g is at a.1
   42  c learns that g is at a.1
   43  packet 1 from a to g arrives in 1 hop (shortest 1, tree 1): a g
   43  packet 2 from c to g arrives in 1 hop (shortest 1, tree 1): c g
  145  * the link between a and g is cut
  155  * the link between c and g is cut
  180  g moves from a.1 to g
  185  * b is linked to g
  189  g moves from g to a.2.3
  191  c moves from a.1.2 to a.2.1
  195  * the link between b and g is cut
  198  a learns that g is at a.2.3
  225  a readdresses packet 3 from a.1 to a.2.3
  230  g moves from a.2.3 to g
  233  packet 3 from c to g is dropped by b: no neighbor is nearer a.2.3
  280  packet 4 from c to g is still waiting for an address

node  address  parent  neighbors  correspondents
a     a        -               1               1
b     a.2      a               2               0
c     a.2.1    b               1               1
g     g        -               0               2

Address changes: 9
Packets: 4
  delivered: 2
  refused as stale: 0
  dropped with no route: 1
  lost to faults: 0
  given up with no address: 0
  unfinished at the end: 1
Readdressed packets: 1
Paths: 2 of 2 were the shortest possible
  hops: 2 taken, 2 at best, 2 by the tree alone
  stretch: 1.00 overall, 1.00 at worst
At the end: 4 nodes, 2 roots
  most neighbors: 2
  most correspondents: 2
  deepest address: 2
Messages: 203 adverts, 12 lookups, 10 notices and answers, 5 traffic
