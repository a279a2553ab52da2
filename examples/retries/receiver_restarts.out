    2  b moves from b to a.1
   11  b learns that a is at a
   12  a learns that b is at a.1
   13  packet 1 from a to b arrives in 1 hop (shortest 1, tree 1): a b
   26  * a is linked to b (delay 1, jitter 0, loss 100%, retries 2)
   26  packet 2 from a to b arrives in 1 hop (shortest 1, tree 1): a b
   27  * a is linked to b (delay 1, jitter 0, loss 0%, retries 2)
   27  * b crashes
   27  * b starts again, as its own root
   32  b moves from b to a.1
   36  packet 3 from a to b arrives in 1 hop (shortest 1, tree 1): a b
   36  b learns that a is at a

node  address  parent  neighbors  correspondents
a     a        -               1               1
b     a.1      a               1               1

Address changes: 2
Packets: 3
  delivered: 3
  refused as stale: 0
  dropped with no route: 0
  lost to faults: 0
  given up with no address: 0
  unfinished at the end: 0
Paths: 3 of 3 were the shortest possible
  hops: 3 taken, 3 at best, 3 by the tree alone
  stretch: 1.00 overall, 1.00 at worst
At the end: 2 nodes, 1 root
  most neighbors: 1
  most correspondents: 1
  deepest address: 1
Messages: 14 adverts, 1 lookups, 3 notices and answers, 3 traffic
Repeats: 2
  acknowledgments: 7
  discarded: 2
  abandoned: 1
  most held: 1
  most repeats: a b (2)
