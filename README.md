# Addresses from a tree

Simulates a mesh whose nodes take their addresses from a spanning tree. A node's address is its
parent's with a branch number appended, so `mill.2.3` is two links below the root `mill`, and any
two addresses reveal a distance. Packets go to the neighbor nearest the destination, by a side link
if that's nearer. A node keeps an entry for each neighbor and each recent correspondent, and no
routes.

From links, traffic and faults, the command reports address changes, stale deliveries refused, and
path lengths against the shortest possible.

    stet build
    tmp/main examples/village.mesh
    printf 'link a b\nlink b c\nat 10 send a c\nend 20\n' | tmp/main --summary

The [first report](examples/village.out) has lines like these, then each node's address, and totals.

       29  packet 1 from inn to farm arrives in 2 hops (shortest 2, tree 5): inn school farm
       75  farm moves from mill.1.2.3 to mill.2.2.2.3
       79  well learns that farm is at mill.2.2.2.3
      174  packet 4 from farm to well is refused by pump, which now holds mill.2.3

`tree` is the distance between the two addresses, and *stretch* is hops taken over the shortest.
It exits with 1 for a mistake in the scenario, 2 for a wrong option or a file that it can't read,
and 3 if it can't write the report.

## Scenarios
Time is in ticks. An event happens at tick 0 unless its line begins with `at TICK`, and `#` starts
a comment. Names use letters, digits, `-` and `_`. The node that's named first is the preferred root.

| Line | Meaning |
|-|-|
| `link A B [delay TICKS] [jitter TICKS] [loss PERCENT]` | Adds a two-way link, or replaces its settings. They default to 1, 0 and 0. |
| `cut A B` | Removes a link. Nodes only notice a fault by the silence. |
| `crash A`, `start A` | Stops a node, or starts it again with no memory. |
| `send A B [every TICKS until TICK]` | Sends one packet, or a series. |
| `end TICK` | The last tick to simulate. This is required. |
| `seed NUMBER` | Chooses the losses and jitter. The same scenario always gives the same report. |

A run takes time in proportion to its links and ticks: about 20 seconds and 90 MB for a grid of
10,000 nodes over 2,000 ticks.

## The rules that a node follows
[src/node.stet](src/node.stet) joins them, and knows nothing of the simulator.
- [tree](src/tree.stet): advertise to neighbors, and follow the shallowest one under the best root.
- [routing](src/routing.stet): accept a packet by its recipient's identity, and never by its address.
- [contacts](src/contacts.stet): look addresses up along the tree, and repeat a notice of a move
  until it's confirmed.

Nodes are trusted not to lie, and each one's clock must not run backward over a restart.
[NOTES.md](NOTES.md) has the timers and the other choices.

## What's proved, and what's tested
Proved, for every state of a node and every message:
- A node delivers only packets that name it as the recipient, whatever address it holds.
- A node forwards a packet only to a neighbor whose advertised address is strictly nearer the
  destination. Its choice is the nearest neighbor, and it drops a packet only if none would make
  progress. Each hop lowers a limit that the packet carries, so stale adverts can't make it circle.
- Distance is the number of tree links between two addresses, and is never taken between addresses
  from different roots.
- After each tick, a node is a root or has its parent's advertised address plus the number that the
  parent offered. No node gives two current neighbors the same number.
- A node that moves marks every correspondent as owed a notice, and a late notice doesn't replace a
  newer address. Sending and repeating the notices is only tested.

Only tested, on examples, on random meshes with faults against a plain model, and on large meshes:
- Once faults stop, each connected part settles on one tree, correspondents learn the new addresses,
  and every connected pair can exchange packets.
- The simulator, the scenario reader and the report, including that each packet is counted once and
  that the shortest paths are right.

Checked on every run: no packet has two outcomes, and none leaves for an address under another root.
