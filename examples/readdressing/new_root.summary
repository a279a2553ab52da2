Address changes: 9
Packets: 3
  delivered: 3
  refused as stale: 0
  dropped with no route: 0
  lost to faults: 0
  given up with no address: 0
  unfinished at the end: 0
Readdressed packets: 1
Paths: 3 of 3 were the shortest possible
  hops: 8 taken, 8 at best, 8 by the tree alone
  stretch: 1.00 overall, 1.00 at worst
At the end: 6 nodes, 1 root
  most neighbors: 3
  most correspondents: 2
  deepest address: 3
Messages: 134 adverts, 22 lookups, 29 notices and answers, 8 traffic
Repeats: 0
  acknowledgments: 59
  discarded: 0
  abandoned: 0
  most held: 5
  most repeats: none
