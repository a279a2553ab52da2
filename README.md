# Addresses from a tree

This command simulates a mesh network whose routing tables stay small as it grows. It's for the
maintainers of a community mesh who want to see how that way of routing copes with faults. You give it
links, traffic and faults, and it reports how addresses changed, which stale deliveries were refused,
and how each packet's path compares with the shortest possible.

The nodes arrange themselves in a spanning tree. A node's address is its parent's with a branch number
appended, so `r.2.3` is two links below the root `r`, and any two addresses reveal a distance. A packet
goes to the neighbor nearest its destination, even by a *side link*, which is one that isn't part of
the tree. So no node has to keep any routes.

## A first run
A *scenario* says what to simulate, with time counted in *ticks*. This one is
[examples/fork.mesh](examples/fork.mesh).

    # A fork, with a side link between its tips.
    link r a
    link r b
    link a c
    link b d
    link c d  # The side link.
    at 20 send c d
    at 20 send a d
    at 20 send r c
    end 40

Build the command, and run it on that file.

    stet build
    tmp/main examples/fork.mesh

It prints a line for each thing that happens, with its tick, then a table of the nodes at the end, and
then the totals.

        2  a moves from a to r.1
        2  b moves from b to r.2
        2  c moves from c to a.2
        2  d moves from d to b.2
        3  c moves from a.2 to r.1.2
        3  d moves from b.2 to r.2.2
       22  c learns that r is at r
       23  d learns that a is at r.1
       24  r learns that c is at r.1.2
       24  d learns that c is at r.1.2
       25  a learns that d is at r.2.2
       25  c learns that d is at r.2.2
       26  packet 3 from r to c arrives in 2 hops (shortest 2, tree 2): r a c
       26  packet 1 from c to d arrives in 1 hop (shortest 1, tree 4): c d
       28  packet 2 from a to d arrives in 3 hops (shortest 2, tree 3): a r b d

    node  address  parent  neighbors  correspondents
    r     r        -               2               1
    a     r.1      r               2               1
    b     r.2      r               2               0
    c     r.1.2    a               2               2
    d     r.2.2    b               2               2

    Address changes: 6
    Packets: 3
      delivered: 3
      refused as stale: 0
      dropped with no route: 0
      lost to faults: 0
      given up with no address: 0
      unfinished at the end: 0
    Paths: 2 of 3 were the shortest possible
      hops: 6 taken, 5 at best, 9 by the tree alone
      stretch: 1.20 overall, 1.50 at worst
    At the end: 5 nodes, 1 root
      most neighbors: 2
      most correspondents: 2
      deepest address: 2
    Messages: 62 adverts, 12 lookups, 5 notices and answers, 6 traffic

Packet 1 takes the side link, and so needs one hop where the tree would need four. Packet 2 misses
that shortcut, since `a` only knows its own neighbors. In those lines, `tree` is the distance between
the two addresses as the packet left. In the totals, *stretch* is the hops taken divided by the
shortest. The next section explains correspondents and the kinds of message.

For a run with faults, try [examples/village.mesh](examples/village.mesh). There a branch moves, a
newcomer inherits a dead node's address, and [the report](examples/village.out) ends with a refusal.

      174  packet 4 from farm to well is refused by pump, which now holds mill.2.3

With `--summary` the command prints only the totals, and with no file it reads standard input. It
exits with 1 for a mistake in the scenario, 2 for a wrong option or a file that it can't read, and 3 if
it can't write the report, or 141 if that's because a pipe was closed.

## How the nodes work
- An **advert** tells a node's neighbors its address, and offers each of them a branch number. A node
  advertises when its position changes, and at least every 10 ticks. From the adverts that it hears,
  it picks its parent. When its address changes, it has *moved*.
- **Traffic** is the packets that the scenario sends. A node's **correspondents** are the nodes that it
  has lately had traffic for or from, and it remembers their addresses.
- A **lookup** finds an address that a sender doesn't have. It spreads along the tree until the node
  that it's looking for sends an **answer**. Meanwhile the sender's packets wait in a queue.
- A **notice** tells a correspondent that a node has moved. The node keeps asking until an answer
  confirms that its new address is known.
- A node **refuses** a packet as *stale* if it holds the packet's address but isn't its recipient. It
  **drops** one that no neighbor can take any nearer.
- A **bounce** is the answer that tells a sender of a refused or dropped packet. The sender then holds
  that address in **doubt**, and stops using it until it has fresh word from the recipient.

Nothing is resent from end to end, so a packet that's refused, dropped or lost stays so. A node keeps an
entry for each neighbor, each correspondent and each root that it has been under since it started.
[NOTES.md](NOTES.md) has the finer rules.

### Readdressing
A node that would refuse or drop a packet sends it on instead, if the recipient is its own
correspondent and it holds another usable address for it. [The examples](examples/readdressing) have
lines like these.

      119  b readdresses packet 3 from a.1.2 to a.2.2.1
      123  packet 3 from s to g arrives in 6 hops (shortest 4, tree 3): s a b a c d g

If any packet was readdressed, `Readdressed packets` in the totals counts each once, whatever became
of it. So that none can circle forever, a node doesn't readdress a packet to the same address twice,
unless it has since heard that the recipient took that address anew.

### Retries
On a link with `retries N`, a node holds each message, other than an advert or an acknowledgment,
until its neighbor acknowledges it. It repeats the message every 2 × (delay + jitter) ticks, up to N
times, and then abandons it. The neighbor acts on the first copy that it gets, and discards the others.
A packet is only lost there if no copy was acted on, and then its line ends like
`is lost between a and b after 3 tries`.

`Messages` in the totals counts only first tries. If any link ever has retries, the totals end with
these, as they do in [the examples](examples/retries).

| Total | What it counts |
|-|-|
| `Repeats`, `acknowledgments` | Those sent, even if they were lost. |
| `discarded` | Copies of a message that was already acted on, or may have been before a restart. |
| `abandoned` | Messages given up with no acknowledgment, not counting those lost in a crash. |
| `most held` | The most messages that one node held at the end of a tick. |
| `most repeats` | The link with the most, in both directions, or `none`. Names and ties follow the order in which nodes were first named. |

## Writing a scenario
An event happens at tick 0 unless its line begins with `at TICK`, and `#` starts a comment. Names use
letters, digits, `-` and `_`. The node that's named first is the preferred root.

| Line | Meaning |
|-|-|
| `link A B [delay TICKS] [jitter TICKS] [loss PERCENT] [retries N]` | Adds a two-way link, or replaces its settings. A message takes `delay` ticks and up to `jitter` more. The four default to 1, 0, 0 and 0, and N is at most 15. |
| `retries N` | Sets the default for every `link` line, above or below. It comes once at most, without `at`. |
| `cut A B` | Removes a link. Nodes only notice a fault by the silence. |
| `crash A`, `start A` | Stops a node, or starts it again with no memory. |
| `send A B [every TICKS until TICK]` | Sends one packet, or a series. |
| `end TICK` | Gives the last tick to simulate. This is required. |
| `seed NUMBER` | Chooses the losses and jitter. The same scenario always gives the same report. |

## Limits
Nodes are trusted not to lie, and each one's clock must not run backward over a restart.

A restarted node never follows a neighbor whose latest advert names it as parent. But it may briefly
follow a deeper descendant from before its crash.

The timers are fixed, so a healthy mesh can outgrow them:
- A packet waits 600 ticks for an address. If a lookup and its answer take longer, as on a path of
  301 links, a lone packet is always given up.
- Adverts can be 10 ticks apart, and a neighbor is forgotten after more than 40 without one. So a
  link with a jitter over 30 can be taken for dead again and again, though it loses nothing.
- Adverts are never repeated, so even a link with retries can be taken for dead if it loses four in
  a row. What's held for that neighbor is then abandoned, whatever repeats it has left.

For that last reason, retries help little on poor links. The tree keeps renumbering, and packets are
dropped with no route. With `retries 15` and 10,000 packets, a grid of 15 by 10 nodes delivers 99% at
10% loss, 81 to 85% at 20%, and only 32 to 40% at 30%, over ten seeds.

With little traffic, a run takes time in proportion to its links and ticks: about 15 seconds and
130 MB for a grid of 10,000 nodes over 2,000 ticks. Long addresses and large hubs cost more. A line
of 2,000 nodes takes about 20 seconds and 180 MB to settle, and a hub with 20,000 neighbors about 6
seconds.

When every node sends to one gateway, the cost grows with the square of the nodes, since each sender's
lookup crosses the whole tree. A hub with 1,000 leaves that all send at once to another leaf takes
a million lookups and about 170 MB. With 2,000 it takes four million, and about 680 MB.

## What's proved
`stet prove` checks these. The proofs are about one node at a time, in every state and for every
message. They cover calls that return, and don't rule out a panic. On a link with retries, a hop means
its first try.

- **Delivery.** A node delivers a packet that it receives if, and only if, the packet names it as the
  recipient. It calls a packet stale only if it holds the address and isn't the recipient.
- **Hops.** Each packet that a node sends or passes on goes to the neighbor whose advertised address
  is nearest the destination, and strictly nearer than its own. The packet carries that neighbor's
  distance as its *limit*. A node drops a packet only if no neighbor is nearer than both the node
  itself and that limit.
- **Readdressing.** A node readdresses traffic that it receives if, and only if, it would otherwise
  refuse or drop it, and the conditions above and in NOTES.md hold. It uses the address that it holds
  for that packet's own recipient, which may be out of date. It sends the packet on at once, bounces
  nothing and changes nothing about its correspondents. The packet keeps its number and its sender,
  and any later bounce names the address that it left with.
- **No circling.** Each hop lowers a packet's limit, so stale adverts can't make it circle. Only
  readdressing starts the limit afresh, and no node does that to one packet twice on the same news of
  its recipient. Receiving a packet leads to one more at most, and an answer is never answered. A
  lookup counts its hops, and only a node that's just that far from the asker passes it on.
- **Distance.** The distance between two addresses is the number of tree links between them, and is
  never taken between addresses from different roots.
- **Adverts.** An advert gives its sender's true position, and offers each neighbor its own branch
  number, and no number twice. A node advertises each move. It records a neighbor's address and offer
  just as they were advertised, unless it still holds a later advert.
- **Addresses.** After each tick, a node is a root or has its parent's advertised address plus the
  number that the parent offered. Two nodes that follow the same advert have different addresses.
  Two that follow different adverts can share one for a while, since numbers are reused.
- **Descendants.** After each tick, a node's address doesn't descend from one that it has held since
  it started, through any number of nodes and at any delay, and its parent's latest advert doesn't
  name it as parent.
- **Moves.** A node reports each of its moves once, with the true addresses. It then owes each
  correspondent a notice, and no message clears that debt but an answer from that correspondent which
  confirms the move. The debt lapses if the correspondent is forgotten. A node that gets a
  correspondent's notice then holds that address, or one that was taken no earlier.
- **Correspondents.** Each packet that's queued, sent or accepted restarts the time for which the
  other node is remembered. A message only adds a correspondent if it's meant for this node, and is
  traffic or says that there has been some.
- **Late notices.** An address is stamped with the time when its owner took it. No message replaces a
  remembered correspondent's address with one that's stamped earlier, and each move is stamped later
  than the last, if the clock doesn't run backward.
- **Queues.** The packets that wait for a recipient are released only with the address that's held
  for that recipient, and only if it's under the sender's root. None departs while that address is in
  doubt.
- **Doubt.** Another node's bounce puts the address that it names in doubt. No message ends a doubt
  or changes the tick when it began, unless it shows that the owner has since moved or restarted, or
  answers a lookup that's dated on or after that tick. A lookup's answer has that lookup's date, and
  the answer to a notice can't pass for one.
- **Repeats.** A node's table of held messages takes a message if, and only if, its link has retries.
  When the wait ends, the message is abandoned for one of the three reasons in NOTES.md, or else
  repeated, unchanged and to the same neighbor, N times at most. An acknowledgment settles just the
  message that it names, and none from before a restart.
- **Acting once.** After acting on a message, a node acts on no repeat of it for the span of time
  that the message gives, whatever else it receives or forgets. Copies that keep to the link's delay
  and jitter arrive in order, within that span. A restarted node acts on no repeat that names an
  advert from before the restart. A node acknowledges each copy that it acts on or takes for a
  duplicate, and a discarded copy has no other effect. A node that acts on a copy of a packet routes
  it as it would on any link.
- **The simulator.** The graph that it keeps for finding shortest paths is never out of date.

## What's only tested
`stet test --scripts` runs the tests. They use examples, large meshes, and *storms*, which are random
runs of faults that are checked against a plain model.

These parts of a node's work lie just outside the proofs:
- It follows the best neighbor that can't be its descendant, and doesn't merely stay a root.
- Its notices, answers and bounces go out with the right contents, and its messages say truly whether
  there has been traffic. Its addresses are stamped in order across a restart.
- Each waiting packet leaves in order or is given up in time, and carries the address that it was
  released with.
- The messages that may end a doubt do end it, doubts and lookups are dated truly, and a sender's own
  drop starts a doubt ([doubt.tests](src/doubt.tests)).
- It gives its table of held messages the right messages, advert stamps, link settings and
  acknowledgments, and the repeats go out, oldest first.
- It does act on the first copy of a message, and treats it in every other way as on any link.

So does all that concerns a whole mesh, the simulator or the report:
- The simulator passes each message on unchanged, to the right node.
- Once faults stop, each connected part settles on one tree, correspondents learn the new addresses,
  and every connected pair can exchange packets. Once traffic stops, nodes forget their correspondents
  and all that they kept for retries, even if they keep moving
  ([random_meshes.tests](src/random_meshes.tests)).
- With slow links and restarts, no node follows a descendant of an address that it has held since it
  started, and a cluster that's cut off soon settles ([descent.tests](src/descent.tests)).
- In a storm with retries, no message is acted on twice, each is repeated and let go when it should
  be ([ledger.tests](src/ledger.tests)), and a packet is only called lost if no copy was acted on.
- At every tick of a storm, the recorded moves are all the moves, a node that refuses a packet held
  its address, a packet that arrives took links that were there, and "shortest" is right for the
  tick on which it left. Each packet is counted once. Each readdressing is by a node that the packet
  had reached, to the address that this node last learned for its recipient
  ([witness.tests](src/witness.tests)).
- The command prints those moves, readdressings, refusals and paths, their true totals, and each
  change to the links ([main.tests](src/main.tests)).
- When a circle of old addresses is cut short, the sender gets its bounce and finds the recipient
  again. That's tested on examples. Random series test that packets are numbered by tick and then by
  line, with the later packets of series last ([simulation.tests](src/simulation.tests)).
- Examples alone test the scenario reader, the report's other lines, and its counts of adverts,
  lookups, notices, acknowledgments, and discarded and abandoned messages.

Two more rules are checked on every run: no packet has two outcomes, and no two copies of a packet's
hop are acted on.

## Where the code is
[node.stet](src/node.stet) is one node, and knows nothing of the simulator. The terms in its claims
are defined in [node_terms.stet](src/node_terms.stet), and what it says to others in
[messages.stet](src/messages.stet). It joins these rules:
- [tree](src/tree.stet) advertises, and follows the shallowest neighbor under the best root, skipping
  any that could be a descendant.
- [routing](src/routing.stet) picks each hop, and accepts a packet by its recipient's identity.
- [contacts](src/contacts.stet) keeps the correspondents, with their queues, doubts and owed notices.
- [detours](src/detours.stet) readdresses traffic that can go no farther.
- [retries](src/retries.stet) holds a message, and repeats it until it's acknowledged or abandoned.
- [receipts](src/receipts.stet) tells the first copy of a message from the others.

[simulation.stet](src/simulation.stet) runs the nodes. It takes the [scenario](src/scenario.stet)'s
events from the [schedule](src/schedule.stet), carries messages over the [network](src/network.stet),
counts their [load](src/load.stet), and follows the packets' [journeys](src/journeys.stet).
[report.stet](src/report.stet) puts what happened into words.

To add an example, put NAME.mesh anywhere in [examples](examples), with its report in NAME.out or its
totals in NAME.summary. The tests find it by themselves.
