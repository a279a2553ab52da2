    2  a moves from a to r.1
   20  * the link between r and a is cut
   53  a moves from r.1 to a
   70  * r is linked to h
   72  h moves from h to r.1
   90  * h is linked to a
   95  a moves from a to r.1.2
  102  r learns that a is at r.1.2
  104  a learns that r is at r
  106  packet 1 from a to r arrives in 2 hops (shortest 2, tree 2): a h r

node  address  parent  neighbors  correspondents
r     r        -               1               1
a     r.1.2    h               1               1
h     r.1      r               2               0

Address changes: 4
Packets: 1
  delivered: 1
  refused as stale: 0
  dropped with no route: 0
  lost to faults: 0
  given up with no address: 0
  unfinished at the end: 0
Paths: 1 of 1 were the shortest possible
  hops: 2 taken, 2 at best, 2 by the tree alone
  stretch: 1.00 overall, 1.00 at worst
At the end: 3 nodes, 1 root
  most neighbors: 2
  most correspondents: 1
  deepest address: 2
Messages: 27 adverts, 2 lookups, 2 notices and answers, 2 traffic
