    2  b moves from b to a.1
    2  c moves from c to b.2
    3  c moves from b.2 to a.1.2
   12  c learns that a is at a
   14  a learns that c is at a.1.2
   16  packet 1 from a to c arrives in 2 hops (shortest 2, tree 2): a b c
   34  * a is linked to b (delay 1, jitter 0, loss 100%, retries 3)
   35  * a is linked to b (delay 1, jitter 0, loss 0%, retries 3)
   35  packet 2 from a to c arrives in 2 hops (shortest 2, tree 2): a b c

node  address  parent  neighbors  correspondents
a     a        -               1               1
b     a.1      a               2               0
c     a.1.2    b               1               1

Address changes: 3
Packets: 2
  delivered: 2
  refused as stale: 0
  dropped with no route: 0
  lost to faults: 0
  given up with no address: 0
  unfinished at the end: 0
Paths: 2 of 2 were the shortest possible
  hops: 4 taken, 4 at best, 4 by the tree alone
  stretch: 1.00 overall, 1.00 at worst
At the end: 3 nodes, 1 root
  most neighbors: 2
  most correspondents: 1
  deepest address: 2
Messages: 28 adverts, 2 lookups, 2 notices and answers, 4 traffic
Repeats: 1
  acknowledgments: 9
  discarded: 1
  abandoned: 0
  most held: 1
  most repeats: a b (1)
