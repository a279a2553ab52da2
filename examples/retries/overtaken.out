    2  b moves from b to a.1
    2  c moves from c to b.2
    3  c moves from b.2 to a.1.2
   12  c learns that a is at a
   14  a learns that c is at a.1.2
   16  packet 1 from a to c arrives in 2 hops (shortest 2, tree 2): a b c
   30  * b is linked to c (delay 1, jitter 0, loss 100%, retries 3)
   34  * b is linked to c (delay 1, jitter 0, loss 0%, retries 3)
   35  packet 3 from a to c arrives in 2 hops (shortest 2, tree 2): a b c
   36  packet 2 from a to c arrives in 2 hops (shortest 2, tree 2): a b c

node  address  parent  neighbors  correspondents
a     a        -               1               1
b     a.1      a               2               0
c     a.1.2    b               1               1

Address changes: 3
Packets: 3
  delivered: 3
  refused as stale: 0
  dropped with no route: 0
  lost to faults: 0
  given up with no address: 0
  unfinished at the end: 0
Paths: 3 of 3 were the shortest possible
  hops: 6 taken, 6 at best, 6 by the tree alone
  stretch: 1.00 overall, 1.00 at worst
At the end: 3 nodes, 1 root
  most neighbors: 2
  most correspondents: 1
  deepest address: 2
Messages: 28 adverts, 2 lookups, 2 notices and answers, 6 traffic
Repeats: 2
  acknowledgments: 10
  discarded: 0
  abandoned: 0
  most held: 2
  most repeats: b c (2)
