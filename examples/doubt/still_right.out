    2  s moves from s to r.1
    2  p moves from p to r.2
    2  g moves from g to p.2
    2  c moves from c to g.2
    3  g moves from p.2 to r.2.2
    3  c moves from g.2 to p.2.2
    4  c moves from p.2.2 to r.2.2.2
   23  g learns that s is at r.1
   26  s learns that g is at r.2.2
   42  packet 1 from s to g arrives in 2 hops (shortest 2, tree 3): s c g
  100  * the link between g and c is cut
  107  c moves from r.2.2.2 to r.1.2
  136  packet 2 from s to g is dropped by c: no neighbor is nearer r.2.2
  173  packet 3 from g to s arrives in 3 hops (shortest 3, tree 3): g p r s
  199  packet 4 from s to g arrives in 3 hops (shortest 3, tree 3): s r p g

node  address  parent  neighbors  correspondents
r     r        -               2               0
s     r.1      r               2               1
p     r.2      r               2               0
g     r.2.2    p               1               1
c     r.1.2    s               1               0

Address changes: 8
Packets: 4
  delivered: 3
  refused as stale: 0
  dropped with no route: 1
  lost to faults: 0
  given up with no address: 0
  unfinished at the end: 0
Paths: 3 of 3 were the shortest possible
  hops: 8 taken, 8 at best, 9 by the tree alone
  stretch: 1.00 overall, 1.00 at worst
At the end: 5 nodes, 1 root
  most neighbors: 2
  most correspondents: 1
  deepest address: 2
Messages: 225 adverts, 7 lookups, 7 notices and answers, 9 traffic
