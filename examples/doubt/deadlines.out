    2  s moves from s to r.1
    2  g moves from g to s.2
    3  g moves from s.2 to r.1.2
   21  g learns that s is at r.1
   22  s learns that g is at r.1.2
   23  packet 1 from s to g arrives in 1 hop (shortest 1, tree 1): s g
   30  * the link between r and s is cut
   30  * the link between s and g is cut
   30  * r is linked to g
   34  g moves from r.1.2 to r.2
   63  s moves from r.1 to s
  700  * r is linked to s
  705  s moves from s to r.1
  705  packet 2 from s to g is dropped by s: no neighbor is nearer r.1.2
  705  packet 3 from s to g is given up: no address was found
  706  packet 4 from s to g is given up: no address was found
  727  g learns that s is at r.1
  729  s learns that g is at r.2
  731  packet 5 from s to g arrives in 2 hops (shortest 2, tree 2): s r g

node  address  parent  neighbors  correspondents
r     r        -               2               0
s     r.1      r               1               1
g     r.2      r               1               1

Address changes: 6
Packets: 5
  delivered: 2
  refused as stale: 0
  dropped with no route: 1
  lost to faults: 0
  given up with no address: 2
  unfinished at the end: 0
Paths: 2 of 2 were the shortest possible
  hops: 3 taken, 3 at best, 3 by the tree alone
  stretch: 1.00 overall, 1.00 at worst
At the end: 3 nodes, 1 root
  most neighbors: 2
  most correspondents: 1
  deepest address: 1
Messages: 193 adverts, 11 lookups, 4 notices and answers, 3 traffic
