    2  s moves from s to r.1
    2  p moves from p to r.2
    2  g moves from g to p.2
    2  k moves from k to s.2
    3  g moves from p.2 to r.2.2
    3  k moves from s.2 to r.1.2
  103  g learns that s is at r.1
  134  s learns that g is at r.2.2
  137  packet 1 from s to g arrives in 3 hops (shortest 2, tree 3): s r p g
  200  * r is linked to g
  204  g moves from r.2.2 to r.3
  210  packet 3 from s to g is dropped by p: no neighbor is nearer r.2.2
  214  packet 2 from g to s arrives in 2 hops (shortest 2, tree 3): g k s
  226  s learns that g is at r.3
  228  packet 4 from s to g arrives in 2 hops (shortest 2, tree 2): s r g
  228  packet 5 from s to g arrives in 2 hops (shortest 2, tree 2): s r g
  228  packet 6 from s to g arrives in 2 hops (shortest 2, tree 2): s r g
  228  packet 7 from s to g arrives in 2 hops (shortest 2, tree 2): s r g

node  address  parent  neighbors  correspondents
r     r        -               3               0
s     r.1      r               2               1
p     r.2      r               2               0
g     r.3      r               3               1
k     r.1.2    s               2               0

Address changes: 7
Packets: 7
  delivered: 6
  refused as stale: 0
  dropped with no route: 1
  lost to faults: 0
  given up with no address: 0
  unfinished at the end: 0
Paths: 5 of 6 were the shortest possible
  hops: 13 taken, 12 at best, 14 by the tree alone
  stretch: 1.08 overall, 1.50 at worst
At the end: 5 nodes, 1 root
  most neighbors: 3
  most correspondents: 1
  deepest address: 2
Messages: 361 adverts, 15 lookups, 14 notices and answers, 15 traffic
