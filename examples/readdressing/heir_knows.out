    2  c moves from c to b.1
    2  g moves from g to a.1
    8  d moves from d to b.1.2
   16  b moves from b to a.2
   17  c moves from b.1 to a.2.1
   21  d moves from b.1.2 to a.2.1.2
   50  g learns that c is at a.2.1
   54  g learns that d is at a.2.1.2
   60  c learns that g is at a.1
   68  d learns that g is at a.1
   70  packet 1 from c to g arrives in 3 hops (shortest 3, tree 3): c b a g
   82  packet 2 from d to g arrives in 4 hops (shortest 4, tree 4): d c b a g
  130  * the link between a and g is cut
  150  * d is linked to g (delay 4, jitter 0, loss 0%)
  170  * a is linked to d
  170  g moves from a.1 to a.2.1.2.2
  173  d moves from a.2.1.2 to a.1
  174  d learns that g is at a.2.1.2.2
  177  g moves from a.2.1.2.2 to a.1.2
  178  c learns that g is at a.2.1.2.2
  178  g learns that d is at a.1
  178  d readdresses packet 3 from a.1 to a.2.1.2.2
  181  d learns that g is at a.1.2
  182  packet 3 from c to g arrives in 4 hops (shortest 2, tree 3): c b a d g
  185  c learns that g is at a.1.2

node  address  parent  neighbors  correspondents
a     a        -               2               0
b     a.2      a               2               0
c     a.2.1    b               2               1
d     a.1      a               3               1
g     a.1.2    d               1               2

Address changes: 9
Packets: 3
  delivered: 3
  refused as stale: 0
  dropped with no route: 0
  lost to faults: 0
  given up with no address: 0
  unfinished at the end: 0
Readdressed packets: 1
Paths: 2 of 3 were the shortest possible
  hops: 11 taken, 9 at best, 10 by the tree alone
  stretch: 1.22 overall, 2.00 at worst
At the end: 5 nodes, 1 root
  most neighbors: 3
  most correspondents: 2
  deepest address: 2
Messages: 182 adverts, 12 lookups, 27 notices and answers, 11 traffic
