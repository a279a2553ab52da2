    2  s moves from s to r.1
    2  g moves from g to r.2
   22  g learns that s is at r.1
   24  s learns that g is at r.2
   26  packet 1 from s to g arrives in 2 hops (shortest 2, tree 2): s r g
   30  * the link between r and s is cut
   30  * the link between r and g is cut
   63  s moves from r.1 to s
   63  g moves from r.2 to g
   80  * r is linked to g
   84  g moves from g to r.1
  200  * r is linked to s
  205  s moves from s to r.2
  205  packet 2 from s to g is refused by s, which now holds r.2
  226  s learns that g is at r.1
  227  g learns that s is at r.2
  228  packet 3 from s to g arrives in 2 hops (shortest 2, tree 2): s r g
  228  packet 4 from s to g arrives in 2 hops (shortest 2, tree 2): s r g
  228  packet 5 from s to g arrives in 2 hops (shortest 2, tree 2): s r g

node  address  parent  neighbors  correspondents
r     r        -               2               0
s     r.2      r               1               1
g     r.1      r               1               1

Address changes: 6
Packets: 5
  delivered: 4
  refused as stale: 1
  dropped with no route: 0
  lost to faults: 0
  given up with no address: 0
  unfinished at the end: 0
Paths: 4 of 4 were the shortest possible
  hops: 8 taken, 8 at best, 8 by the tree alone
  stretch: 1.00 overall, 1.00 at worst
At the end: 3 nodes, 1 root
  most neighbors: 2
  most correspondents: 1
  deepest address: 1
Messages: 73 adverts, 8 lookups, 14 notices and answers, 8 traffic
