# Addresses from a tree

Simulates a mesh whose nodes take their addresses from a spanning tree. A node's address is its
parent's with a branch number appended, so `mill.2.3` is two links below the root `mill`, and any
two addresses reveal a distance. Packets go to the neighbor nearest the destination, by a side link
if that's nearer. A node keeps an entry for each neighbor, each recent correspondent and each root
that it has been under since it started, and no routes.

From links, traffic and faults, the command reports address changes, stale deliveries refused, and
path lengths against the shortest possible.

    stet build
    tmp/main examples/village.mesh
    printf 'link a b\nlink b c\nat 10 send a c\nend 20\n' | tmp/main --summary

The [first report](examples/village.out) has lines like these, then each node's address, and totals.

       29  packet 1 from inn to farm arrives in 2 hops (shortest 2, tree 5): inn school farm
       75  farm moves from mill.1.2.3 to mill.2.2.2.3
       79  well learns that farm is at mill.2.2.2.3
      174  packet 4 from farm to well is refused by pump, which now holds mill.2.3

`tree` is the distance between the two addresses as the packet left, and *stretch* is hops taken over
the shortest.

The command exits with 1 for a mistake in the scenario, 2 for a wrong option or a file that it can't
read, and 3 if it can't write the report, or 141 if that's because a pipe was closed.

## Scenarios
Time is in ticks. An event happens at tick 0 unless its line begins with `at TICK`, and `#` starts
a comment. Names use letters, digits, `-` and `_`. The node that's named first is the preferred root.

| Line | Meaning |
|-|-|
| `link A B [delay TICKS] [jitter TICKS] [loss PERCENT] [retries N]` | Adds a two-way link, or replaces its settings. They default to 1, 0, 0 and 0. N is at most 15. |
| `retries N` | Sets the default for every `link` line, above or below. It comes once at most, without `at`. |
| `cut A B` | Removes a link. Nodes only notice a fault by the silence. |
| `crash A`, `start A` | Stops a node, or starts it again with no memory. |
| `send A B [every TICKS until TICK]` | Sends one packet, or a series. |
| `end TICK` | The last tick to simulate. This is required. |
| `seed NUMBER` | Chooses the losses and jitter. The same scenario always gives the same report. |

With little traffic, a run takes time in proportion to its links and ticks: about 15 seconds and
130 MB for a grid of 10,000 nodes over 2,000 ticks. Long addresses and large hubs cost more: a line
of 2,000 nodes takes about 20 seconds and 180 MB to settle, and a hub with 20,000 neighbors about 6
seconds.

When every node sends to one gateway, the cost grows with the square of the nodes, since each sender's
lookup crosses the whole tree. A hub with 1,000 leaves that all send at once to another leaf takes
a million lookups and about 170 MB. With 2,000 it takes four million, and about 680 MB.

## Retries
On a link with `retries N`, a node holds each message, other than an advert or an acknowledgment,
until its neighbor acknowledges it. It repeats the message every 2 × (delay + jitter) ticks, up to N
times, and then abandons it. A packet is only lost there if no copy was acted on, and then its line
ends like `is lost between a and b after 3 tries`. Nothing is resent from end to end.

Retries help little on poor links. Adverts aren't repeated, so the tree keeps renumbering, and packets
are dropped with no route. With `retries 15` and 10,000 packets, a grid of 15 by 10 nodes delivers 99%
at 10% loss, 81 to 85% at 20%, and only 32 to 40% at 30%, over ten seeds.

`Messages` counts first tries. If any link ever has retries, the totals end with these, as they do in
[the examples](examples/retries).

| Total | Meaning |
|-|-|
| `Repeats`, `acknowledgments` | Those sent, even if they were lost. |
| `discarded` | Copies of a message that was already acted on, or may have been before a restart. |
| `abandoned` | Messages given up with no acknowledgment, not counting those lost in a crash. |
| `most held` | The most messages that one node held at the end of a tick. |
| `most repeats` | The link with the most, in both directions, or `none`. Names and ties follow the order in which nodes were first named. |

## Readdressing
A node that would refuse or drop a packet sends it on instead, if it holds another usable address for
that recipient as a correspondent. [The examples](examples/readdressing) have lines like these.

      119  b readdresses packet 3 from a.1.2 to a.2.2.1
      123  packet 3 from s to g arrives in 6 hops (shortest 4, tree 3): s a b a c d g

If any packet was readdressed, `Readdressed packets` in the totals counts each once, whatever became
of it. So that none can circle forever, a node doesn't readdress a packet to the same address twice,
unless it has since heard that the recipient took that address anew.

## The rules that a node follows
[src/node.stet](src/node.stet) joins them, and knows nothing of the simulator.
- [tree](src/tree.stet): advertise to neighbors, and follow the shallowest one under the best root
  that's sure not to be a descendant.
- [routing](src/routing.stet): accept a packet by its recipient's identity, and never by its address.
- [contacts](src/contacts.stet): look addresses up along the tree, and repeat a notice of a move
  until it's confirmed.
- [detours](src/detours.stet): readdress traffic that can go no farther, but never twice the same way.
- [retries](src/retries.stet): hold a message, and repeat it until it's acknowledged or abandoned.
- [receipts](src/receipts.stet): act on the first copy, and remember it until no other can come.

Nodes are trusted not to lie, and each one's clock must not run backward over a restart.
[NOTES.md](NOTES.md) has the timers and the other choices.

A restarted node never follows a neighbor whose latest advert names it as parent. But it may briefly
follow a deeper descendant from before its crash.

The timers are fixed, so a healthy mesh can outgrow them:
- A packet waits 600 ticks for an address. If a lookup and its answer take longer, as on a path of
  301 links, a lone packet is always given up.
- Adverts can be 10 ticks apart, and a neighbor is forgotten after more than 40 without one. So a
  link with a jitter over 30 can be taken for dead again and again, though it loses nothing.
- Adverts are never repeated, so even a link with retries can be taken for dead if it loses four in
  a row. What's held for that neighbor is then abandoned, whatever repeats it has left.

## What's proved, and what's tested
The proofs are about one node at a time, in every state and for every message. They cover calls that
return, and don't rule out a panic. That the simulator passes each message on unchanged, to the
right node, is only tested.

On a link with retries, a hop means its first try. It's proved that a node that acts on a copy of a
packet routes it as it would on any link. It's only tested that the node does act on the first copy,
and treats it the same in every other way.

**Proved**
- **Delivery.** A node delivers a packet that it receives if, and only if, the packet names it as the
  recipient. It calls a packet stale only if it holds the address and isn't the recipient.
- **Hops.** Each packet that a node sends or passes on goes to the neighbor whose advertised address
  is nearest the destination, and strictly nearer than its own. The packet carries that neighbor's
  distance as its *limit*. A node drops a packet only if no neighbor is nearer than both the node
  itself and that limit.
- **Readdressing.** A node readdresses traffic that it receives if, and only if, it would otherwise
  refuse or drop it and the conditions in NOTES.md hold. It uses the address that it holds for that
  packet's own recipient, which may be out of date. It sends the packet on at once, bounces nothing
  and changes nothing about its correspondents. The packet keeps its number and its sender, and any
  later bounce names the address that it left with.
- **No circling.** Each hop lowers a packet's limit, so stale adverts can't make it circle. Only
  readdressing starts the limit afresh, and no node does that to one packet twice on the same news of
  its recipient. Receiving a packet leads to one more at most, and an answer is never answered. A
  lookup counts its hops, and only a node that's just that far from the asker passes it on.
- **Distance** is the number of tree links between two addresses, and is never taken between
  addresses from different roots.
- **Adverts.** An advert gives its sender's true position, and offers each neighbor its own branch
  number, and no number twice. A node advertises each move. It records a neighbor's address and offer
  just as they were advertised, unless it still holds a later advert.
- **Addresses.** After each tick, a node is a root or has its parent's advertised address plus the
  number that the parent offered. Two nodes that follow the same advert have different addresses.
  Two that follow different adverts can share one for a while, since numbers are reused.
- **Descendants.** After each tick, a node's address doesn't descend from one that it has held since
  it started, through any number of nodes and at any delay, and its parent's latest advert doesn't
  name it as parent. That it follows the best of the other neighbors, or any, is only tested.
- **Moves.** A node reports each of its moves once, with the true addresses. It then owes each
  correspondent a notice, and no message clears that debt but the correspondent's confirmation. The
  debt lapses if the correspondent is forgotten. A node that gets a correspondent's notice then
  holds that address, or one stamped no earlier. That notices, answers and bounces go out, with the
  right contents, is only tested.
- **Correspondents.** Each packet that's queued, sent or accepted restarts the time for which the
  other node is remembered. A message only adds a correspondent if it's meant for this node, and is
  traffic or says that there has been some. That it says so truly is only tested.
- **Late notices.** No message replaces a remembered correspondent's address with one that's stamped
  earlier, and each move is stamped later than the last, if the clock doesn't run backward. That the
  order holds across a restart is only tested.
- **Queues.** The packets that wait for a recipient are released only with the address that's held
  for that recipient, and only if it's under the sender's root. None departs while that address is in
  doubt. It's only tested that each packet leaves in order or is given up in time, and that its
  header gets that address.
- **Doubt.** Another node's bounce puts the address that it names in doubt. No message ends a doubt
  or changes its tick, unless it shows that the owner has since moved or restarted, or answers a
  lookup that's dated on or after that tick. An answer has its lookup's date, and the answer to a
  notice has none. It's only tested that those messages do end the doubt, that doubts and lookups
  are dated truly, and that a sender's own drop starts a doubt ([doubt.tests](src/doubt.tests)).
- **Repeats.** A node's table of held messages takes a message if, and only if, its link has retries.
  When the wait ends, the message is abandoned for one of the three reasons in NOTES.md, or else
  repeated, unchanged and to the same neighbor, N times at most. An acknowledgment settles just the
  message that it names, and none from before a restart. It's only tested that the node gives that
  table the right messages, advert stamps, link settings and acknowledgments, and that the repeats
  go out, oldest first.
- **Acting once.** After acting on a message, a node acts on no repeat of it for the span of time
  that the message gives, whatever else it receives or forgets. Copies that keep to the link's delay
  and jitter arrive in order, within that span. A restarted node acts on no repeat that names an
  advert from before the restart. A node acknowledges each copy that it acts on or takes for a
  duplicate, and a discarded copy has no other effect. That these add up to never acting twice, in a
  whole mesh, is only tested.

Of the simulator, just one thing is proved: the graph that it keeps for finding shortest paths is
never out of date.

**Only tested,** on examples, on large meshes, and on random storms of faults against a plain model:
- Once faults stop, each connected part settles on one tree, correspondents learn the new addresses,
  and every connected pair can exchange packets ([random_meshes.tests](src/random_meshes.tests)).
- In a whole mesh with slow links and restarts, no node follows its descendant, and a cluster that's
  cut off soon settles ([descent.tests](src/descent.tests)).
- Once traffic stops, nodes forget their correspondents and all that they kept for retries, even if
  they keep moving (the same file).
- In a storm with retries, no message is acted on twice, each is repeated and let go when it should
  be ([ledger.tests](src/ledger.tests)), and a packet is only called lost if no copy was acted on.
- At every tick of a storm, the recorded moves are all the moves, a node that refuses a packet held
  its address, a packet that arrives took links that were there, and "shortest" is right for the
  tick on which it left. Each packet is counted once ([witness.tests](src/witness.tests)).
- Each recorded readdressing is by a node that the packet had reached, to the address that this node
  last learned for its recipient (the same file).
- The command prints those moves, readdressings, refusals and paths, their true totals, and each
  change to the links ([main.tests](src/main.tests)).
- When a circle of old addresses is cut short, the sender gets its bounce and finds the recipient
  again ([simulation.tests](src/simulation.tests), on examples).
- Packets are numbered by tick and then by line, with a tick's repeats last (the same file, on random
  series).
- Examples alone test the scenario reader, the report's other lines, and its counts of adverts,
  lookups, notices, acknowledgments, and discarded and abandoned messages.

**Checked on every run:** no packet has two outcomes, and no two copies of a packet's hop are acted on.
