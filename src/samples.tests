// Builds the addresses, adverts and trees that tests of a single node start from.
import ./address { Address, Branch, NodeId }
import ./ticks { Tick }
import ./tree { Advert, Position, Tree }

pub fn at(path: [Branch], root: Size = 0) -> Address {
  Address { root: NodeId(root), path: copy path }
}

// An advert from a node at `address`, which offers each of these neighbors its branch.
pub fn advert_from(
  address: Address,
  offers: [(NodeId, Branch)],
  parent: NodeId? = none,
  beat: Tick = 0,
  stamp: Tick = 0,
) -> Advert {
  position = Frozen.of(Position { address, parent, beat })
  Advert { stamp, position, branches: Map.of_pairs(offers) }
}

// A node that has chosen its place among these neighbors, each of which offers it branch 1.
pub fn tree_among(id: NodeId, neighbors: [(Int, Address)]) -> Tree {
  var tree = Tree.new(id)
  for (neighbor, address) in neighbors {
    tree.hear(NodeId(neighbor), advert_from(address, [(id, 1)]), 0)
  }

  _ = tree.tick(0)
  tree
}
