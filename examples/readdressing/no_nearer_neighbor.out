    2  g moves from g to c.1
    8  b moves from b to a.1
   16  c moves from c to a.2
   17  g moves from c.1 to a.2.1
   41  g learns that c is at a.2
   42  c learns that g is at a.2.1
   43  packet 2 from c to g arrives in 1 hop (shortest 1, tree 1): c g
   49  g learns that a is at a
   58  a learns that g is at a.2.1
   67  packet 1 from a to g arrives in 2 hops (shortest 2, tree 2): a c g
   70  * the link between a and c is cut
   90  * the link between c and g is cut
   90  * a is linked to g (delay 4, jitter 0, loss 0%)
  105  g moves from a.2.1 to a.3
  107  c moves from a.2 to a.1.2
  109  a learns that g is at a.3
  115  * the link between a and g is cut
  146  g moves from a.3 to g
  152  packet 3 from c to g is dropped by a: no neighbor is nearer a.2.1

node  address  parent  neighbors  correspondents
a     a        -               1               1
b     a.1      a               2               0
c     a.1.2    b               1               1
g     g        -               0               2

Address changes: 7
Packets: 3
  delivered: 2
  refused as stale: 0
  dropped with no route: 1
  lost to faults: 0
  given up with no address: 0
  unfinished at the end: 0
Paths: 2 of 2 were the shortest possible
  hops: 3 taken, 3 at best, 3 by the tree alone
  stretch: 1.00 overall, 1.00 at worst
At the end: 4 nodes, 2 roots
  most neighbors: 2
  most correspondents: 2
  deepest address: 2
Messages: 127 adverts, 12 lookups, 9 notices and answers, 5 traffic
