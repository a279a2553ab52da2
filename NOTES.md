# Notes

## Open questions about the spec
- **How does a sender first learn an address?** The spec doesn't say. Here it sends a lookup along
  the tree, which keeps tables small but costs a message for each node under the root.
- **Is a refused or lost packet sent again?** Here it isn't, so each packet has one outcome.
- **"Shortest possible" at which moment?** Here it's the fewest hops over the links and nodes that
  were up when the packet left its sender. A link that's added later may beat it.

## Rules that must always hold
1. A node never accepts a packet that's meant for another, even if it has inherited the address.
2. Each hop goes to the neighbor whose advertised address is nearest the destination, side links
   included, and only if that's strictly nearer. No packet circles forever.
3. Addresses from different roots are never compared.
4. A node's address is its parent's with a branch number appended, and no two of a node's neighbors
   hold the same number from it.
5. A node that moves tells its correspondents, and a late notice never replaces a newer address.
6. Once faults stop, nodes that are connected settle on one tree, and can all reach each other.
7. The report accounts for every packet exactly once, and its path lengths are true.
