import ./samples { advert_from, at }

const me = NodeId(5)

// An advert from a neighbor at `path` under `root`, which offers us branch 7.
fn advert(root: Size, path: [Branch], beat: Tick = 0, stamp: Tick = 0) -> Advert {
  advert_from(at(path, root), [(me, 7)], none, beat, stamp)
}

fn Tree.is_at(self, root: Size, path: [Branch]) -> Bool { @position.address == at(path, root) }

// A node that has joined root 0 at 0.1.7, below node 1.
fn joined() -> Tree {
  var tree = Tree.new(me)
  tree.hear(NodeId(1), advert(0, [1]), 0)
  _ = tree.tick(0)
  tree
}

test "a node appends the branch number that its parent offers" {
  expect joined().is_at(0, [1, 7]) and joined().position.parent == NodeId(1)
}

test "a node stays a root beside a worse root, or a neighbor that hasn't heard it" {
  var tree = Tree.new(me)
  tree.hear(NodeId(6), advert(6, []), 0)
  tree.hear(NodeId(0), advert_from(at([]), []), 0)
  _ = tree.tick(0)
  expect tree.is_at(5, [])
}

test "a node moves for a shallower parent, but not for an equal one" {
  var tree = joined()
  tree.hear(NodeId(2), advert(0, [2], beat: 1), 1)
  _ = tree.tick(1)
  expect tree.is_at(0, [1, 7])

  tree.hear(NodeId(0), advert(0, [], beat: 2), 2)
  _ = tree.tick(2)
  expect tree.is_at(0, [7])
}

test "a lower root beats a shallower parent" {
  var tree = Tree.new(me)
  tree.hear(NodeId(1), advert(1, []), 0)
  tree.hear(NodeId(2), advert(0, [1, 1]), 0)
  _ = tree.tick(0)
  expect tree.is_at(0, [1, 1, 7])
}

test "an orphan doesn't follow its own child, until the child has a newer beat" {
  var tree = joined()
  tree.hear(NodeId(9), advert(0, [1, 7, 2]), 40)
  _ = tree.tick(40)
  expect tree.is_at(0, [1, 7])
  _ = tree.tick(41)
  expect tree.is_at(5, [])
  _ = tree.tick(42)
  expect tree.is_at(5, [])

  tree.hear(NodeId(9), advert(0, [3, 3], beat: 40, stamp: 43), 43)
  _ = tree.tick(43)
  expect tree.is_at(0, [3, 3, 7])
}

test "a node follows the heir to its own old address" {
  var tree = joined()
  _ = tree.tick(41)
  tree.hear(NodeId(9), advert(0, [1, 7], beat: 40, stamp: 43), 43)
  _ = tree.tick(43)
  expect tree.is_at(0, [1, 7, 7])
}

// This is the limit that README.md gives.
test "a restarted node can tell its old child, but not a deeper descendant" {
  var tree = Tree.new(me)
  parent = each(me, NodeId(8))
  tree.hear(NodeId(9), advert_from(at([1, 2, 2]), [(me, 7)], parent, beat: 50), 60)
  _ = tree.tick(60)
  expect tree.is_at(5, []) == (parent == me)
}

test "an advert that was overtaken is ignored" {
  var tree = joined()
  tree.hear(NodeId(1), advert(0, [3], beat: 2, stamp: 2), 3)
  tree.hear(NodeId(1), advert(0, [2], beat: 1, stamp: 1), 3)
  _ = tree.tick(3)
  expect tree.is_at(0, [3, 7])
}

test "a newcomer gets the number of a neighbor that has gone" {
  var tree = joined()
  tree.hear(NodeId(8), advert(8, []), 30)
  expect tree.tick(41)?.branches == Map.of_pairs([(NodeId(8), 2)])
  tree.hear(NodeId(9), advert(9, []), 42)
  expect tree.tick(42)?.branches == Map.of_pairs([(NodeId(8), 2), (NodeId(9), 1)])
}

test "a quiet root sends a new beat every ten ticks" {
  var tree = Tree.new(me), beats = List<Tick>()
  for now in 0..25 {
    if tree.tick(now) is some(sent) { beats.push(sent.position.beat) }
  }

  expect beats == [0, 10, 20]
}
