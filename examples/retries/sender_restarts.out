    2  b moves from b to a.1
   11  a learns that b is at a.1
   12  b learns that a is at a
   13  packet 1 from b to a arrives in 1 hop (shortest 1, tree 1): b a
   25  * a is linked to b (delay 1, jitter 0, loss 100%, retries 5)
   26  * b crashes
   26  packet 2 from b to a is lost between b and a after 1 try
   27  * a is linked to b (delay 1, jitter 0, loss 0%, retries 5)
   27  * b starts again, as its own root
   32  b moves from b to a.1
   34  b learns that a is at a
   35  packet 3 from b to a arrives in 1 hop (shortest 1, tree 1): b a

node  address  parent  neighbors  correspondents
a     a        -               1               1
b     a.1      a               1               1

Address changes: 2
Packets: 3
  delivered: 2
  refused as stale: 0
  dropped with no route: 0
  lost to faults: 1
  given up with no address: 0
  unfinished at the end: 0
Paths: 2 of 2 were the shortest possible
  hops: 2 taken, 2 at best, 2 by the tree alone
  stretch: 1.00 overall, 1.00 at worst
At the end: 2 nodes, 1 root
  most neighbors: 1
  most correspondents: 1
  deepest address: 1
Messages: 14 adverts, 2 lookups, 2 notices and answers, 3 traffic
Repeats: 0
  acknowledgments: 6
  discarded: 0
  abandoned: 0
  most held: 1
  most repeats: none
