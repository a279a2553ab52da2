import ./samples { at, tree_among }

const me = NodeId(5)
const stranger = NodeId(99)

// We're at 0.1.1. Node 1 is our parent and 6 our child. Side links lead to 7, and to 8, which is
// under another root.
fn sample_tree() -> Tree {
  tree_among(me, [(1, at([1])), (6, at([1, 1, 2])), (7, at([2, 3])), (8, at([2, 3, 4], root: 3))])
}

fn route(destination: Address, recipient: NodeId = stranger, limit: Size? = none) -> Decision {
  decide(sample_tree(), Header { recipient, destination, limit })
}

fn hop(neighbor: Size, remaining: Size) -> Decision {
  :forward(Hop { neighbor: NodeId(neighbor), distance: remaining })
}

test "a packet goes up or down the tree" {
  expect route(at([3])) == hop(1, 2)
  expect route(at([1, 1, 2, 9])) == hop(6, 1)
}

test "a side link is a shortcut, unless it leads to another root" {
  expect route(at([2, 3, 4])) == hop(7, 1)
}

test "the holder of an address refuses what's meant for another" {
  expect route(at([1, 1]), recipient: me) == :accept
  expect route(at([1, 1])) == :drop(:stale)
}

test "a packet that meets its recipient on the way to an old address has arrived" {
  expect route(at([2, 3]), recipient: me) == :accept
}

test "the same path under another root is a different address" {
  expect route(at([1, 1], root: 3)) == :drop(:other_root)
  expect route(at([2, 3, 4], root: 3)) == :drop(:other_root)
}

test "a packet isn't passed to a neighbor that's no nearer" {
  expect route(at([1, 1, 9])) == :drop(:dead_end)
}

test "a hop has to beat the distance that the last hop counted on" {
  expect route(at([3]), limit: 3) == hop(1, 2)
  expect route(at([3]), limit: 2) == :drop(:dead_end)
}
