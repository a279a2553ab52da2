Address changes: 863
Packets: 0
  delivered: 0
  refused as stale: 0
  dropped with no route: 0
  lost to faults: 0
  given up with no address: 0
  unfinished at the end: 0
Paths: none to compare
At the end: 42 nodes, 2 roots
  most neighbors: 2
  most correspondents: 0
  deepest address: 39
Messages: 48081 adverts, 0 lookups, 0 notices and answers, 0 traffic
