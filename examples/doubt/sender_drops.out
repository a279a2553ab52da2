    2  s moves from s to r.1
    2  g moves from g to s.2
    3  g moves from s.2 to r.1.2
   21  g learns that s is at r.1
   22  s learns that g is at r.1.2
   23  packet 1 from s to g arrives in 1 hop (shortest 1, tree 1): s g
   30  * the link between r and s is cut
   30  * the link between s and g is cut
   30  * r is linked to g
   34  g moves from r.1.2 to r.2
   63  s moves from r.1 to s
  200  * r is linked to s
  205  s moves from s to r.1
  205  packet 2 from s to g is dropped by s: no neighbor is nearer r.1.2
  229  s learns that g is at r.2
  231  packet 3 from s to g arrives in 2 hops (shortest 2, tree 2): s r g
  231  packet 4 from s to g arrives in 2 hops (shortest 2, tree 2): s r g
  231  packet 5 from s to g arrives in 2 hops (shortest 2, tree 2): s r g
  231  packet 6 from s to g arrives in 2 hops (shortest 2, tree 2): s r g

node  address  parent  neighbors  correspondents
r     r        -               2               0
s     r.1      r               1               1
g     r.2      r               1               1

Address changes: 6
Packets: 6
  delivered: 5
  refused as stale: 0
  dropped with no route: 1
  lost to faults: 0
  given up with no address: 0
  unfinished at the end: 0
Paths: 5 of 5 were the shortest possible
  hops: 9 taken, 9 at best, 9 by the tree alone
  stretch: 1.00 overall, 1.00 at worst
At the end: 3 nodes, 1 root
  most neighbors: 2
  most correspondents: 1
  deepest address: 1
Messages: 85 adverts, 9 lookups, 4 notices and answers, 9 traffic
