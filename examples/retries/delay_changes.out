    2  b moves from b to a.1
   11  b learns that a is at a
   12  a learns that b is at a.1
   13  packet 1 from a to b arrives in 1 hop (shortest 1, tree 1): a b
   24  * a is linked to b (delay 1, jitter 0, loss 100%, retries 15)
   27  * a is linked to b (delay 3, jitter 0, loss 100%, retries 15)
   28  packet 2 from a to b is lost between a and b after 2 tries
   40  packet 3 from a to b is still on its way, and has left a

node  address  parent  neighbors  correspondents
a     a        -               1               1
b     a.1      a               1               1

Address changes: 1
Packets: 3
  delivered: 1
  refused as stale: 0
  dropped with no route: 0
  lost to faults: 1
  given up with no address: 0
  unfinished at the end: 1
Paths: 1 of 1 were the shortest possible
  hops: 1 taken, 1 at best, 1 by the tree alone
  stretch: 1.00 overall, 1.00 at worst
At the end: 2 nodes, 1 root
  most neighbors: 1
  most correspondents: 1
  deepest address: 1
Messages: 11 adverts, 1 lookups, 1 notices and answers, 3 traffic
Repeats: 2
  acknowledgments: 3
  discarded: 0
  abandoned: 1
  most held: 1
  most repeats: a b (2)
