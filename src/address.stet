// Addresses, which are positions in a spanning tree, and the distance between two of them.

// A node's identity. Unlike its address, this never changes or passes to another node.
pub type NodeId = distinct Int

// The number that a parent gives to one of its neighbors.
pub type Branch = Int where it >= 1

// The branches that lead from a root down to a node.
pub data Address { root: NodeId, path: List<Branch> = [] }

pub fn Address.depth(self) -> Size { @path.size }

pub fn Address.child(self, branch: Branch) -> Address {
  claim result.root == @root and result.path == @path + [branch]

  Address { root: @root, path: @path + [branch] }
}

// The depth of the deepest ancestor that two paths share.
fn shared_depth(a: [Branch], b: [Branch]) -> Size {
  claim result <= a.size and result <= b.size
  claim every i in 0..result { a[i] == b[i] }
  claim result == a.size or result == b.size or a[result] != b[result]

  var depth = 0
  while depth < a.size and depth < b.size and a[depth] == b[depth] { depth += 1 }
  depth
}

// The number of tree links between two addresses: up to the ancestor that they share, and down.
pub fn distance(a: Address, b: Address) -> Size {
  // Addresses from different roots are never compared. Every caller has to prove this.
  proved require a.root == b.root
  claim (result == 0) == (a == b)

  a.depth() + b.depth() - 2 * shared_depth(a.path, b.path)
}

pub proof fn distance_is_symmetric(a: Address, b: Address) {
  require a.root == b.root
  claim distance(a, b) == distance(b, a)
}

// Going down a link takes a packet one step nearer if the destination is in that branch, and one
// step farther if it isn't. With the claim on `distance`, this fixes what every distance is.
pub proof fn a_tree_link_is_one_step(parent: Address, branch: Branch, destination: Address) {
  require parent.root == destination.root

  claim distance(parent.child(branch), destination)
    == distance(parent, destination)
      + if is_within(destination, parent.child(branch)) { -1 } else { 1 }
}

spec fn is_within(address: Address, top: Address) -> Bool {
  top.path.size <= address.path.size
    and every i in 0..top.path.size { address.path[i] == top.path[i] }
}
