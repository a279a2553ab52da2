# Reviews

## 2027-01-08, at 463622d
**Tried,** through the built command:
- 20,000 random scenarios of 3 to 12 nodes, with a restless gateway, instant restarts, long delays,
  jitter, loss and retries. A separate script checked each report's moves, readdressings, refusals
  and totals, that connected pairs could talk afterward, and that tables emptied. All of that held,
  and nothing panicked. Those with no readdressing printed the same as the build from before it.
- Grids, hubs and heavy forwarding take about as long as they did in that build. An irregular mesh
  of 1,500 nodes settles after its root crashes.
- Empty input, a BOM, CRLF, keywords as names, the largest numbers, a folder and a full disk.

### Bug: a sender throws away its whole queue on an address that it has just found dead

    link r s
    link s g
    at 20 send s g
    at 30 cut r s
    at 30 cut s g
    at 30 link r g
    at 100 send s g every 1 until 199
    at 200 link r s
    end 400

While s is cut off, g moves, and 100 packets wait at s. At tick 205 s rejoins, and itself drops
packet 2, since no neighbor is nearer g's old address.

**Right answer:** packets 3 to 101 go on waiting, and arrive once s has found g. NOTES.md says, "A
refused or unroutable packet bounces, and its sender looks the recipient up before the next one."
This bounce has no link to cross, and none of the other 99 has left s.

**What it did:** all 100 end at tick 205 with `is dropped by s: no neighbor is nearer r.1.2`, and the
totals say `delivered: 1` and `dropped with no route: 100`. At tick 229 s learns where g is. A sender
that has inherited the old address refuses its whole queue in the same way. The build from before
readdressing drops these 100 too.

### For the owner to decide
1. **Should a large mesh that talks to its gateway cost this much?** Time grows with the square of
   the nodes, as every sender's lookup crosses the whole tree. README.md says that it mostly follows
   links and ticks. Its 100 × 100 grid takes 19 s and 111 MB when idle, but 5 to 6 minutes and 851 MB
   if each node sends one packet to the root in the corner (374 million lookups). A hub whose 4,000
   leaves each send one packet to a gateway on another leaf needs 2.7 GB, against 0.7 GB for 2,000.
2. **Should a node be told when an address that it readdresses to is dead?** It isn't, as the ticket
   has it. In a six-node mesh, x sent one sender's packet to a dead address, and another's there 300
   ticks later. A node may also replace the recipient's true address with an older one. And since a
   rescued packet doesn't bounce, its sender can keep the old address for longer, and lose later
   packets. Of 5,957 random scenarios without loss or jitter, 1,157 deliver more than they did before
   readdressing, and 28 deliver fewer.
3. **Is the exception at the top of NOTES.md wanted?** It ends a packet that the ticket would send
   on. Take `crossed_cards` in src/simulation.tests, and add `at 200 send x g`, `at 205 send g x` and
   `end 300`. Packet 3 is dropped by y at tick 206. Sent on, it would reach x at 208, a tick after x
   learns where g is. I'd keep the exception, since without such news the circle may never end.
4. **Should a restart cost each correspondent a packet?** A restarted node has forgotten whom to tell
   of its new address. With a gateway that came back elsewhere at tick 50, a sender's next packet was
   dropped at tick 602, in a mesh that had long been healthy. The one after it arrived.

### What README.md calls proved
In a scratch copy, all 152 claims were still proved with these four slips in place. The committed
code has none of them, but README.md should say that only tests rule them out.
- `Node.receive_copy` discards some first tries, unacknowledged. No claim ties its verdict to that
  of `Receipts.admit`.
- `Node.receive_acknowledgment` ignores some acknowledgments.
- `Node.set_link` ignores some links' settings, so nothing is held on them.
- `Contact.release_packets` empties the queue without sending some of its packets.
