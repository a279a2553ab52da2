# Reviews

## 2027-01-08, at 463622d
**Tried,** through the built command:
- 20,000 random scenarios of 3 to 12 nodes, with a restless gateway, instant restarts, long delays,
  jitter, loss and retries. A separate script checked each report's moves, readdressings, refusals
  and totals, that connected pairs could talk afterward, and that tables emptied. All of that held,
  and nothing panicked. Those with no readdressing printed the same as the build from before it.
- Grids, hubs and heavy forwarding take about as long as they did in that build. An irregular mesh
  of 1,500 nodes settles after its root crashes.
- Empty input, a BOM, CRLF, keywords as names, the largest numbers, a folder and a full disk.

### Bug: a sender throws away its whole queue on an address that it has just found dead

    link r s
    link s g
    at 20 send s g
    at 30 cut r s
    at 30 cut s g
    at 30 link r g
    at 100 send s g every 1 until 199
    at 200 link r s
    end 400

While s is cut off, g moves, and 100 packets wait at s. At tick 205 s rejoins, and itself drops
packet 2, since no neighbor is nearer g's old address.

**Right answer:** packets 3 to 101 go on waiting, and arrive once s has found g. NOTES.md says, "A
refused or unroutable packet bounces, and its sender looks the recipient up before the next one."
This bounce has no link to cross, and none of the other 99 has left s.

**What it did:** all 100 end at tick 205 with `is dropped by s: no neighbor is nearer r.1.2`, and the
totals say `delivered: 1` and `dropped with no route: 100`. At tick 229 s learns where g is. A sender
that has inherited the old address refuses its whole queue in the same way. The build from before
readdressing drops these 100 too.

### For the owner to decide
1. **Should a large mesh that talks to its gateway cost this much?** Time grows with the square of
   the nodes, as every sender's lookup crosses the whole tree. README.md says that it mostly follows
   links and ticks. Its 100 × 100 grid takes 19 s and 111 MB when idle, but 5 to 6 minutes and 851 MB
   if each node sends one packet to the root in the corner (374 million lookups). A hub whose 4,000
   leaves each send one packet to a gateway on another leaf needs 2.7 GB, against 0.7 GB for 2,000.
2. **Should a node be told when an address that it readdresses to is dead?** It isn't, as the ticket
   has it. In a six-node mesh, x sent one sender's packet to a dead address, and another's there 300
   ticks later. A node may also replace the recipient's true address with an older one. And since a
   rescued packet doesn't bounce, its sender can keep the old address for longer, and lose later
   packets. Of 5,957 random scenarios without loss or jitter, 1,157 deliver more than they did before
   readdressing, and 28 deliver fewer.
3. **Is the exception at the top of NOTES.md wanted?** It ends a packet that the ticket would send
   on. Take `crossed_cards` in src/simulation.tests, and add `at 200 send x g`, `at 205 send g x` and
   `end 300`. Packet 3 is dropped by y at tick 206. Sent on, it would reach x at 208, a tick after x
   learns where g is. I'd keep the exception, since without such news the circle may never end.
4. **Should a restart cost each correspondent a packet?** A restarted node has forgotten whom to tell
   of its new address. With a gateway that came back elsewhere at tick 50, a sender's next packet was
   dropped at tick 602, in a mesh that had long been healthy. The one after it arrived.

### What README.md calls proved
In a scratch copy, all 152 claims were still proved with these four slips in place. The committed
code has none of them, but README.md should say that only tests rule them out.
- `Node.receive_copy` discards some first tries, unacknowledged. No claim ties its verdict to that
  of `Receipts.admit`.
- `Node.receive_acknowledgment` ignores some acknowledgments.
- `Node.set_link` ignores some links' settings, so nothing is held on them.
- `Contact.release_packets` empties the queue without sending some of its packets.

## 2027-01-08, at 125e9b0
The code hasn't changed since the review above, so its bug is still open.

**Tried,** through the built command:
- 10,000 random scenarios with delays up to 60, traffic both ways, restarts and retries, but no jitter
  or partial loss. A second simulator in Python gave the same moves, addresses learned, readdressings,
  outcomes, and counts of messages, repeats, acknowledgments, discards and abandonments. It was
  written after reading the code, so it would catch a slip but shares the design, and both bugs below.
- 7,000 meshes in which up to 40 would-be roots crash or are cut off, to see how long settling takes.
  All stopped moving. The slowest led to the last case of bug 2.
- 20 million ticks, 500,000 packets at once, 100,000 nodes in pairs, 300 fully linked nodes, and 144
  nodes that all talk to each other. None took over 13 s, and the long run stayed within 42 MB.
- Control characters, misplaced `at` lines, closed input and output, and a report piped back in as a
  scenario. Each is refused with the right exit code. A packet's 600-tick wait ends on the right tick.

### Bug 1: an old packet cancels a bounce, and the sender goes back to the dead address

    link r s
    link r p
    link p g
    link s k
    link k g delay 30
    at 100 send s g
    at 183 send g s
    at 200 link r g
    at 208 send s g
    at 215 send s g every 1 until 218
    end 300

At tick 204 g moves from r.2.2 to r.3. Packet 3 is dropped at 210, and its bounce reaches s at 212.
At 214 packet 2 reaches s over the slow link. It left g at 183, before the move.

**Right answer:** packets 4 to 7 wait, and arrive once s has found g. NOTES.md says, "A refused or
unroutable packet bounces, and its sender looks the recipient up before the next one." Without the
line `at 183 send g s` that's what happens, and all four arrive at tick 228.

**What it did:** s makes no lookup, and all four end with `is dropped by p: no neighbor is nearer
r.2.2`. The totals say `dropped with no route: 5`, where 1 is right. With 190 in place of 183, the
four are already waiting for a lookup's answer, and are released to the dead address at 221. A late
message ended the doubt on an address that its owner had left in 161 of the 10,000 scenarios.

### Bug 2: a node takes its own child as its parent

    link a b
    link b c
    at 54 crash b
    at 54 start b
    end 54

**Right answer:** b stays its own root until it hears a. NOTES.md says that a node "skips a neighbor
that could be its own descendant", and README.md that it follows one "that's sure not to be a
descendant".

**What it did:** it prints `54  b moves from b to a.1.2.1`, and a table in which b and c are each
other's parent. In a longer run, that circle breaks a tick later.

    b     a.1.2.1  c               1               0
    c     a.1.2    b               1               0

It also happens with no restart:

    at 200 link a b
    at 200 link b x
    link x y delay 30
    at 215 cut b x
    end 400

At tick 254 x becomes a root, with only its child y for a neighbor, and should stay one. But at 262
`x moves from x to b.2.1.1`, below y, and at 292 y moves below that.

This can go on for thousands of ticks. In place of a and b, link a line of 40 nodes at tick 200, named
in order toward x. Give `x y` a delay of 60, cut x from the line at 250, and end at 6000. Then x and y,
alone on a link that loses nothing, change address 1,680 times, the last at tick 4943, and the totals
count them all. With the cut at 400 they move once each, as they should.

### For the owner to decide
1. **Should retries help so little on a poor link?** README.md says that adverts aren't repeated, but
   not what that costs. I ran the 150-node grid of test/large.sh with `retries 15` and 10,000 packets.
   It delivers 99% at 10% loss, 84% at 20%, and 33% at 30%. In that last run only 84 packets are lost
   on links, and 6,577 are dropped with no route as the tree keeps renumbering. Of those, 2,708 had
   their recipient's true address.
2. **Should a root look again when it gains a neighbor?** With `link a b`, `cut a b`, `send a b`,
   `at 461 link a b` and `end 700`, the packet is given up at 600, though b has been a's child since
   472. The last lookup was at 460, as NOTES.md has it, so the last 140 ticks of the wait go unused.
3. **In what order should repeated packets leave?** With `at 20 send a b every 5 until 30` above
   `at 20 send a c every 10 until 30`, the packet for c is numbered first at tick 30. NOTES.md's "in
   the order of their lines, with repeated packets last" can be read as promising b's first.
