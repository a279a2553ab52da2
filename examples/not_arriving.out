    2  a moves from a to r.1
    2  b moves from b to r.2
    2  c moves from c to a.2
    3  c moves from a.2 to r.1.2
   12  r learns that c is at r.1.2
   13  b learns that c is at r.1.2
   14  c learns that r is at r
   16  c learns that b is at r.2
   16  packet 2 from c to r arrives in 2 hops (shortest 2, tree 2): c a r
   19  packet 1 from c to b arrives in 3 hops (shortest 3, tree 3): c a r b
   30  * a is linked to c (delay 1, jitter 0, loss 100%)
   30  packet 3 from c to b is lost between c and a
   31  * a is linked to c
   33  * the link between r and b is cut
   33  packet 4 from c to b is lost: the link between r and b is cut
   50  * r crashes
   50  packet 6 from r to c is lost: r is down
   52  packet 5 from c to r is lost: r is down
   73  b moves from r.2 to b
   83  a moves from r.1 to a
   84  packet 7 from c to r is dropped by a, whose root isn't r
   84  c moves from r.1.2 to a.2
  700  packet 8 from a to b is given up: no address was found
  700  packet 9 from c to b is still waiting for an address

node  address  parent  neighbors  correspondents
r     (down)
a     a        -               1               0
b     b        -               0               0
c     a.2      a               1               1

Address changes: 7
Packets: 9
  delivered: 2
  refused as stale: 0
  dropped with no route: 1
  lost to faults: 4
  given up with no address: 1
  unfinished at the end: 1
Paths: 2 of 2 were the shortest possible
  hops: 5 taken, 5 at best, 5 by the tree alone
  stretch: 1.00 overall, 1.00 at worst
At the end: 4 nodes, 2 roots
  most neighbors: 1
  most correspondents: 1
  deepest address: 1
Messages: 237 adverts, 24 lookups, 5 notices and answers, 12 traffic
