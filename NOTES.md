# Notes
These are the rules that must always hold, and then the others that neither SPEC.md nor README.md
gives. README.md explains the words.

## Rules that must always hold
1. A node never accepts a packet that's meant for another, even if it has inherited the address.
2. Each hop goes to the neighbor whose advertised address is nearest the destination, side links
   included, and only if that's strictly nearer. No packet circles forever, even if it's readdressed.
   A repeat is the same hop, unchanged and to the same neighbor, even if either has moved.
3. Addresses from different roots are never compared.
4. A node's address is its parent's with a branch number appended, and no two of a node's neighbors
   hold the same number from it.
5. A node that moves tells its correspondents, and a late notice never replaces a newer address.
6. Once faults stop, nodes that are connected settle on one tree, and can all reach each other,
   within the limits of the timers, which README.md gives.
7. The report accounts for every packet exactly once, and its path lengths are true. Repeats never
   lengthen a path.
8. Once traffic between two nodes stops, they forget each other, however often they move.
9. No node acts twice on one message, whatever is lost, delayed, forgotten or restarted.
10. A first try is never discarded. A restarted sender's new messages are never taken for old ones,
    nor settled by old acknowledgments.
11. Once messages stop, nodes forget everything that they kept for retries.
12. A packet is only readdressed to an address that the node holds for that packet's own recipient.
13. No node takes an address that descends from one that it has held since it started, through however
    many nodes and however late, or follows a neighbor whose latest advert names it as parent. It
    skips any neighbor that could be its descendant, so an orphan may be a root for a while. An
    address descends from the ones that it was built on, advert by advert, so a node may still move
    below the heir to its old address.
14. No traffic leaves its sender for an address that's in doubt, and each waiting packet leaves or is
    given up in time, unless its sender crashes.

## Other rules

### The tree
- A node changes parent for a better root or a shallower parent, and not for an equal one. The tree
  needn't be the shallowest: a node passes over a shallower neighbor, even the root, if news from the
  root always reaches it later that way. Packets still use that link as a side link.
- Any advert ends a neighbor's silence, even an overtaken one. A forgotten neighbor's number goes to
  the next newcomer.

### Routing
- A hop also has to be nearer than the last hop believed this node to be. Ties go to the neighbor that
  has been known longest.
- A packet that meets its recipient on the way to an old address is accepted.

### Correspondents
- A correspondent is owed notices until it's forgotten, along with any doubt, 600 ticks after a packet
  was last queued for it, sent to it or accepted from it.
- A stranger's lookup or notice is always answered. It makes the stranger a correspondent, for 600
  ticks, only if the stranger has had such a packet for or from this node. A node that only saw a
  lookup or a notice can thus keep an address for up to 600 ticks after it's no longer owed notices,
  so its next packet may be refused.
- A restarted node has forgotten its correspondents, so a packet to it may be lost before its sender
  looks it up again. It tells each new correspondent its address until that's confirmed, even one
  that it only answered.
- An unanswered notice or lookup is followed by a lookup after 20 ticks, and the wait doubles up
  to 160.

### Bounces and doubt
- A refused or unroutable packet bounces just once, and a bounce can't come back from a node under
  another root. The bounce puts in doubt the address that the sender used, even if the packet was
  readdressed since. The nodes that readdressed it aren't told.
- While an address is in doubt, the node sends no traffic or notices to it, readdresses nothing to it,
  and looks its owner up before the next packet. It still answers a message at the address that the
  message gives.
- A doubt ends only with word that the owner has moved or restarted since taking the address, or with
  the answer to a lookup made on or after the tick when the doubt began. More bounces don't change
  that tick. No other message ends it, even if the address is still right.
- A sender that itself refuses or drops a packet loses just that one. Those behind it go on waiting,
  in order, as if sent on the next tick, but keep their deadlines, even one that falls on this tick.

### Readdressing
- The new address has to differ from the packet's, be under the node's own root and not be in doubt,
  and some neighbor has to be nearer to it than the node is. It needn't be newer than the packet's,
  and may be one that the packet had before.
- Notices, answers and bounces are never readdressed.
- The packet goes on at once, whatever the last hop believed, and may be readdressed again. If a node
  won't readdress it the same way a second time, it's refused or dropped, and bounces.
- Readdressing doesn't make the node remember the recipient for longer.
- The packet's hops and route include the whole detour, while "shortest" and "tree" stay as they were
  when it left its sender. If it's later refused or dropped, the report names its last address.

### On a link with retries
- A node repeats what's due last among its timers, oldest message first. A crash loses what was held.
- When a wait ends, it abandons the message if it has made N repeats, or has forgotten the neighbor,
  or the link's delay or jitter differs from the first try's. That message isn't rerouted or bounced.
  Only that moment counts, so a neighbor that was forgotten and heard again still gets the repeat, as
  it does if the delay or jitter was changed and changed back.
- N and the wait are fixed at the first try. So a held message is still repeated and acknowledged
  after its link's retries go to 0, and one that left without retries is never acknowledged.
- A cut link keeps its last settings. A node that starts again knows its links' settings.
- A node acknowledges each copy before it does anything else with it. Acknowledgments suffer the
  link's delay, jitter, loss and cuts, and don't end a silence.
- A node remembers a message for N waits plus the jitter after acting on it, even if it forgets the
  sender. No copy can come later than that.
- A restarted node discards a repeat, unacknowledged, if the sender's latest advert from it, at the
  first try, predates the restart. It does so even if it handled that first try after the restart.
- A packet that no copy took across is lost at the first tick when it's neither held nor on the link.
  One that's still held at the end, and hasn't crossed, is still on its way.

### The simulator and its report
- A scenario is refused if it cuts a link that isn't there, crashes a node that's down, starts one
  that's running, names a node that no link does, links or sends a node to itself, or has an event
  after its end.
- Each tick runs the scenario's events in the order of their lines, then the later packets of series
  in the order of theirs, then arrivals, then the nodes' timers.
- A message is lost if its link is cut when it leaves or arrives, or if its receiver is down when it
  arrives. The packets that a crash loses at once are reported in order of number, whether they were
  held or waiting.
- Only traffic is counted as refused or lost, and not notices or lookups.
- Links and cuts at tick 0 get no lines in the report.
- Every node starts as its own root, and the moves that form the first tree count as address changes.
  Starting again after a crash doesn't count as one.
- "Shortest" is the fewest hops over the links and nodes that were up when the packet left its
  sender, so a link that's added later may beat it. A delivered packet that had no path then is left
  out of the path totals.
