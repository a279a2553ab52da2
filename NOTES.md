# Notes

## Open questions about the spec
- **How does a sender first learn an address?** The spec doesn't say. Here it sends a lookup along
  the tree, which keeps tables small but costs a message for each node under the root.
- **Is a refused or lost packet sent again?** Here it isn't, so each packet has one outcome. Links
  don't retry either, so with heavy loss on a long path few packets or lookups get through.
- **"Shortest possible" at which moment?** Here it's the fewest hops over the links and nodes that
  were up when the packet left its sender. A link that's added later may beat it.
- **Should the timers grow with the mesh?** Here they're fixed, so a healthy mesh can outgrow them.
  If a lookup and its answer take over 600 ticks, as on a path of 301 links, a lone packet is always
  given up. A link with a jitter over 30 can be taken for dead again and again, though it loses
  nothing. They could be settings in the scenario.
- **How long is a node owed notices?** Here it's until 600 ticks after the last packet. A node that
  only saw a lookup or a notice keeps that address for up to 600 ticks more, and isn't told of a
  move, so its next packet may be refused. Looking it up again would cost more lookups.
- **Does the tree have to be the shallowest?** Here a node passes over a shallower neighbor, even the
  root, if news from the root always reaches it later that way. With `link r a`, `link a b` and
  `link r b delay 15`, b stays below a. Packets still use the slow link as a side link.

## Rules that must always hold
1. A node never accepts a packet that's meant for another, even if it has inherited the address.
2. Each hop goes to the neighbor whose advertised address is nearest the destination, side links
   included, and only if that's strictly nearer. No packet circles forever.
3. Addresses from different roots are never compared.
4. A node's address is its parent's with a branch number appended, and no two of a node's neighbors
   hold the same number from it.
5. A node that moves tells its correspondents, and a late notice never replaces a newer address.
6. Once faults stop, nodes that are connected settle on one tree, and can all reach each other,
   within the limits of the timers above.
7. The report accounts for every packet exactly once, and its path lengths are true.
8. Once traffic between two nodes stops, they forget each other, however often they move.

## Other rules
- A node advertises when its position changes, and at least every 10 ticks. It forgets a neighbor
  after more than 40 ticks with no advert from it, not even an overtaken one, and gives that
  neighbor's number to the next newcomer.
- A node changes parent for a better root or a shallower parent, and not for an equal one. It skips
  a neighbor that could be its own descendant, so an orphan may be a root for a while.
- Every node starts as its own root, and the moves that form the first tree count as address changes.
  Starting again after a crash doesn't count as one.
- A hop has to be nearer than this node, and nearer than the last hop believed this node to be. Ties
  go to the neighbor that has been known longest.
- A packet that meets its recipient on the way to an old address is accepted.
- A refused or unroutable packet bounces, and its sender looks the recipient up before the next one.
  A bounce isn't repeated, and can't come back from a node under another root.
  A restarted node has forgotten its correspondents, so a packet to it may be lost before that.
  It tells each new correspondent its address until that's confirmed, even one that it only answered.
- A correspondent is forgotten 600 ticks after a packet was last queued for it, sent to it or
  accepted from it. A stranger's lookup or notice is always answered. It makes the stranger a
  correspondent for 600 ticks only if the stranger has had such a packet for or from this node.
- A packet waits 600 ticks for an address. An unanswered notice or lookup is repeated as a lookup
  after 20 ticks, and the wait doubles up to 160.
- Each tick runs the scenario's events in the order of their lines, with repeated packets last, then
  arrivals, then the nodes' timers. A message is lost if its link is cut when it leaves or arrives,
  or if its receiver is down when it arrives.
- Links and cuts at tick 0 get no lines in the report.
- Only traffic is counted as refused or lost, and not notices or lookups. A delivered packet that had
  no path when it left is left out of the path totals.
- A scenario is refused if it cuts a link that isn't there, crashes a node that's down, starts one
  that's running, names a node that no link does, links or sends a node to itself, or has an event
  after its end.
