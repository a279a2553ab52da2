    2  barn moves from barn to mill.1
    2  forge moves from forge to mill.2
    2  school moves from school to barn.2
    2  inn moves from inn to forge.2
    2  well moves from well to forge.3
    2  farm moves from farm to school.3
    3  school moves from barn.2 to mill.1.2
    3  inn moves from forge.2 to mill.2.2
    3  well moves from forge.3 to mill.2.3
    3  farm moves from school.3 to barn.2.3
    4  farm moves from barn.2.3 to mill.1.2.3
   25  farm learns that inn is at mill.2.2
   25  farm learns that well is at mill.2.3
   27  inn learns that farm is at mill.1.2.3
   29  well learns that farm is at mill.1.2.3
   29  packet 1 from inn to farm arrives in 2 hops (shortest 2, tree 5): inn school farm
   34  packet 2 from well to farm arrives in 5 hops (shortest 4, tree 5): well forge mill barn school farm
   40  * the link between barn and school is cut
   74  school moves from mill.1.2 to mill.2.2.2
   75  farm moves from mill.1.2.3 to mill.2.2.2.3
   77  inn learns that farm is at mill.2.2.2.3
   79  well learns that farm is at mill.2.2.2.3
   94  packet 3 from well to farm arrives in 4 hops (shortest 4, tree 4): well forge inn school farm
  100  * well crashes
  150  * forge is linked to pump
  152  pump moves from pump to mill.2.3
  174  packet 4 from farm to well is refused by pump, which now holds mill.2.3

node    address       parent  neighbors  correspondents
mill    mill          -               2               0
barn    mill.1        mill            1               0
forge   mill.2        mill            3               0
school  mill.2.2.2    inn             2               0
inn     mill.2.2      forge           2               1
well    (down)
farm    mill.2.2.2.3  school          1               2
pump    mill.2.3      forge           1               0

Address changes: 14
Packets: 4
  delivered: 3
  refused as stale: 1
  dropped with no route: 0
  lost to faults: 0
  given up with no address: 0
  unfinished at the end: 0
Paths: 2 of 3 were the shortest possible
  hops: 11 taken, 10 at best, 14 by the tree alone
  stretch: 1.10 overall, 1.25 at worst
At the end: 8 nodes, 1 root
  most neighbors: 3
  most correspondents: 2
  deepest address: 4
Messages: 291 adverts, 12 lookups, 22 notices and answers, 15 traffic
