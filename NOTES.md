# Notes

## Open questions about the spec
None.

## Rules that must always hold
1. A node never accepts a packet that's meant for another, even if it has inherited the address.
2. Each hop goes to the neighbor whose advertised address is nearest the destination, side links
   included, and only if that's strictly nearer. No packet circles forever, even if it's readdressed.
   A repeat is the same hop, unchanged and to the same neighbor, even if either has moved.
3. Addresses from different roots are never compared.
4. A node's address is its parent's with a branch number appended, and no two of a node's neighbors
   hold the same number from it.
5. A node that moves tells its correspondents, and a late notice never replaces a newer address.
6. Once faults stop, nodes that are connected settle on one tree, and can all reach each other,
   within the limits of the timers, which README.md gives.
7. The report accounts for every packet exactly once, and its path lengths are true. Repeats never
   lengthen a path.
8. Once traffic between two nodes stops, they forget each other, however often they move.
9. No node acts twice on one message, whatever is lost, delayed, forgotten or restarted.
10. A first try is never discarded. A restarted sender's new messages are never taken for old ones,
    nor settled by old acknowledgments.
11. Once messages stop, nodes forget everything that they kept for retries.
12. A packet is only readdressed to an address that the node holds for that packet's own recipient.
13. Readdressing changes neither the report nor the speed of a scenario in which nothing is readdressed.
14. No node takes an address that descends from one that it has held since it started, through however
    many nodes and however late. Nor does it follow a neighbor whose latest advert names it as parent.
15. No traffic leaves its sender for an address that's in doubt, and each waiting packet leaves or is
    given up in time, unless its sender crashes.

## Other rules
- A sender first learns an address by a lookup that spreads along the tree.
- Nothing is resent from end to end, so a refused or lost packet stays so.
- "Shortest" is the fewest hops over the links and nodes that were up when the packet left its
  sender. A link that's added later may beat it.
- The tree needn't be the shallowest. A node passes over a shallower neighbor, even the root, if news
  from the root always reaches it later that way. Packets still use that link as a side link.
- A node is owed notices until 600 ticks after the last packet. One that only saw a lookup or a
  notice keeps that address for up to 600 ticks more, so its next packet may be refused.
- A node advertises when its position changes, and at least every 10 ticks. It forgets a neighbor
  after more than 40 ticks with no advert from it, not even an overtaken one, and gives that
  neighbor's number to the next newcomer.
- A node changes parent for a better root or a shallower parent, and not for an equal one. It skips
  a neighbor that could be its own descendant, so an orphan may be a root for a while.
- An address descends from the ones that it was built on, advert by advert. So a node may move below
  another that has inherited its old address.
- Every node starts as its own root, and the moves that form the first tree count as address changes.
  Starting again after a crash doesn't count as one.
- A hop has to be nearer than this node, and nearer than the last hop believed this node to be. Ties
  go to the neighbor that has been known longest.
- A packet that meets its recipient on the way to an old address is accepted.
- A refused or unroutable packet bounces, and its sender looks the recipient up before the next one.
  A bounce isn't repeated, and can't come back from a node under another root.
  A restarted node has forgotten its correspondents, so a packet to it may be lost before that.
  It tells each new correspondent its address until that's confirmed, even one that it only answered.
- A sender that itself refuses or drops a packet loses just that one. Those behind it go on waiting,
  in order, as if sent on the next tick, but keep their deadlines, even one that falls on this tick.
- A bounce puts its address in doubt. That ends only with word that its owner has moved or restarted
  since taking it, or with the answer to a lookup made on or after the tick when the doubt began.
  More bounces don't change that tick. No other message ends it, even if the address is still right.
- A node doesn't send traffic or notices to an address in doubt, or readdress to it. It still answers
  a message at the address that the message gives. A doubt is forgotten with its correspondent.
- A correspondent is forgotten 600 ticks after a packet was last queued for it, sent to it or
  accepted from it. A stranger's lookup or notice is always answered. It makes the stranger a
  correspondent for 600 ticks only if the stranger has had such a packet for or from this node.
- A packet waits 600 ticks for an address. An unanswered notice or lookup is repeated as a lookup
  after 20 ticks, and the wait doubles up to 160.
- Each tick runs the scenario's events in the order of their lines, then the repeats of `send` lines
  in the order of theirs, then arrivals, then the nodes' timers. A message is lost if its link is cut
  when it leaves or arrives, or if its receiver is down when it arrives.
- Links and cuts at tick 0 get no lines in the report.
- Only traffic is counted as refused or lost, and not notices or lookups. A delivered packet that had
  no path when it left is left out of the path totals.
- A scenario is refused if it cuts a link that isn't there, crashes a node that's down, starts one
  that's running, names a node that no link does, links or sends a node to itself, or has an event
  after its end.

### Readdressing
- A node that would refuse traffic, or drop it with no route, readdresses it to the address that it
  holds for the recipient as a correspondent. That address has to differ from the packet's, be under
  the node's own root and not be in doubt, and some neighbor has to be nearer to it than the node is.
  Notices, answers and bounces are never readdressed.
- A node doesn't readdress one packet to the same address twice, unless it has since heard that the
  recipient took that address anew. The second time, the packet is refused or dropped, and bounces.
- The packet goes on at once, whatever the last hop believed, and may be readdressed again. The new
  address needn't be newer than the packet's, and may be one that it had before.
- Readdressing sends no bounce, and doesn't make the node remember the recipient for longer. If the
  packet is later refused or dropped, the report names its last address, and the bounce puts in doubt
  the address that its sender used. The nodes that readdressed it aren't told.
- The packet keeps its number and its sender. Its hops and route include the whole detour, while
  "shortest" and "tree" stay as they were when it left its sender.

### On a link with retries
- A node holds each message, except adverts and acknowledgments, until it's acknowledged. After each
  try it waits 2 × (delay + jitter) ticks, and then repeats it, last among its timers and oldest
  message first. A crash loses what was held.
- It abandons the message instead if it has made N repeats, or has forgotten the neighbor, or the
  link's delay or jitter differs from the first try's. That message isn't rerouted or bounced.
  Only the moment when a wait ends counts, so a neighbor that was forgotten and heard again still
  gets the repeat, as it does if the delay or jitter was changed and changed back.
- N and the wait are fixed at the first try. So a held message is still repeated and acknowledged
  after its link's retries go to 0, and one that left without retries is never acknowledged.
- A cut link keeps its last settings. A node that starts again knows its links' settings.
- A node acknowledges each copy before it does anything else with it, acts on the first, and discards
  the others. Acknowledgments suffer the link's delay, jitter, loss and cuts, and don't end a silence.
- A node remembers a message for N waits plus the jitter after acting on it, even if it forgets the
  sender. No copy can come later than that.
- A restarted node discards a repeat, unacknowledged, if the sender's latest advert from it, at the
  first try, predates the restart. It does so even if it handled that first try after the restart.
- A packet is lost only if no copy was acted on, at the first tick when it's neither held nor on the
  link. One that's still held at the end, and hasn't crossed, is still on its way. The packets that a
  crash loses at once are reported in order of number, whether they were held or waiting.
