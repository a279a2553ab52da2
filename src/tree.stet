// How one node finds its place in the spanning tree, from nothing but its neighbors' adverts.
import ./address { Address, Branch, NodeId }
import ./ranks { Rank, Ranks }
import ./ticks { Tick }

// A node advertises whenever it has news, and at least this often.
const advert_period = 10

// Nobody is told of a fault. A neighbor that has been silent for longer than this is forgotten.
const max_silence = 40

pub data Position {
  address: Address,
  parent: NodeId?,
  // The stamp of the latest advert from the root that has come down the tree this far.
  beat: Tick,
}

// What a node broadcasts on all of its links.
pub data Advert {
  stamp: Tick,
  position: Frozen<Position>,
  // The number that each neighbor appends, should it take the sender as its parent.
  branches: Map<NodeId, Branch>,
}

pub data Neighbor {
  position: Frozen<Position>,
  stamp: Tick,
  heard_at: Tick,
  // The number that we gave it.
  branch: Branch,
  // The number that it gave us. It has none until it hears us, so a parent's link works both ways.
  offer: Branch?,
}

fn Neighbor.is_silent(self, now: Tick) -> Bool { now - @heard_at > max_silence }

pub type Tree {
  pub readonly id: NodeId,
  pub readonly position: Position,
  pub readonly neighbors: Map<NodeId, Neighbor> = Map(),
  // No root's rank can be dropped, since a descendant's advert under that root may come at any
  // time.
  pub readonly ranks: Ranks = Ranks.new(),
  advert_due: Tick = 0,
  // The neighbors have changed since the parent was chosen.
  should_review: Bool = false,
}
  claim @should_review or is_placed(@id, @position, @neighbors)
  claim @should_review or not follows_child(self)

  // Below a parent, a node's rank under its root is its present place. No rank is lost or worsens.
  claim if @position.parent is not none {
    @position.address.root < @id and @ranks.get(@position.address.root) == rank_of(@position)
  }

  claim every method { keeps_ranks(old self, self) }

  // No two neighbors hold the same branch number.
  claim every a, first in @neighbors {
    every b, second in @neighbors { a == b or first.branch != second.branch }
  }

// A root has the empty path. Any other node has its parent's address, and the number it was given.
pub spec fn is_placed(id: NodeId, position: Position, neighbors: Map<NodeId, Neighbor>) -> Bool {
  match position.parent {
    none => position.address.root == id and position.address.path.is_empty()
    some(parent_id) => neighbors.get(parent_id) is some(parent)
      and parent.offer is some(branch)
      and position.beat == parent.position.beat
      and position.address.root == parent.position.address.root
      and position.address.path == parent.position.address.path + [branch]
  }
}

// The latest advert from a node's parent names that node as its own parent.
pub spec fn follows_child(tree: Tree) -> Bool {
  tree.position.parent is some(id)
    and tree.neighbors.get(id) is some(parent)
    and parent.position.parent == tree.id
}

spec fn rank_of(position: Position) -> Rank {
  Rank { beat: position.beat, depth: position.address.depth() }
}

spec fn is_worse(rank: Rank, other: Rank) -> Bool {
  rank.beat < other.beat or (rank.beat == other.beat and rank.depth > other.depth)
}

// `later` is the same node with no restart between, and is no worse off under any root that it
// could follow.
pub spec fn keeps_ranks(earlier: Tree, later: Tree) -> Bool {
  later.id == earlier.id and every root: NodeId {
    if root < earlier.id and earlier.ranks.get(root) is some(held) {
      later.ranks.get(root) is some(rank) and not is_worse(rank, held)
    }
  }
}

// An advert gives its sender's position, and the number of each of its neighbors and nobody else.
pub spec fn describes(advert: Advert, tree: Tree) -> Bool {
  advert.position == tree.position
    and every id: NodeId { advert.branches.get(id) == tree.neighbors.get(id)?.branch }
}

// A later advert from the same sender has already been heard.
pub spec fn is_overtaken(advert: Advert, sender: NodeId, tree: Tree) -> Bool {
  tree.neighbors.get(sender) is some(known) and advert.stamp < known.stamp
}

// What a node holds about a neighbor is just what that neighbor said in this advert.
pub spec fn has_heard(tree: Tree, sender: NodeId, advert: Advert) -> Bool {
  tree.neighbors.get(sender) is some(neighbor)
    and neighbor.position == advert.position
    and neighbor.offer == advert.branches.get(tree.id)
    and neighbor.stamp == advert.stamp
}

// Nothing has changed but the time at which this neighbor was last heard.
pub spec fn is_only_heard(sender: NodeId, before: Tree, after: Tree, now: Tick) -> Bool {
  after.id == before.id
    and after.position == before.position
    and identical(after.ranks, before.ranks)
    and after.advert_due == before.advert_due
    and after.should_review == before.should_review
    and before.neighbors.get(sender) is some(known)
    and after.neighbors.get(sender) == Neighbor { ..known, heard_at: now }
    and every id: NodeId {
      id == sender or after.neighbors.get(id) == before.neighbors.get(id)
    }
}

// A node starts as the root of a tree of its own.
pub fn Tree.new(id: NodeId) -> Tree {
  claim result.id == id and result.neighbors.is_empty()

  Tree { id, position: Position { address: Address { root: id }, parent: none, beat: 0 } }
}

pub fn Tree.hear(edit self, sender: NodeId, advert: Advert, now: Tick) {
  // Any advert ends a silence, so a neighbor that keeps being heard is never forgotten.
  claim @neighbors.get(sender)?.heard_at == now

  // An advert is believed, unless a later one has overtaken it.
  claim if is_overtaken(advert, sender, old self) {
    is_only_heard(sender, old self, self, now)
  } else {
    has_heard(self, sender, advert)
  }

  // It doesn't move this node, renumber its sender, or change what's known of anyone else.
  claim @id == old @id and @position == old @position
  claim if (old @neighbors).get(sender) is some(before) {
    @neighbors.get(sender)?.branch == before.branch
  }

  claim every other: NodeId {
    other == sender or @neighbors.get(other) == (old @neighbors).get(other)
  }

  // An advert that was overtaken only shows that the link still works.
  if edit @neighbors.get(sender) is some(held) and advert.stamp < held.stamp {
    held.heard_at = now
    return
  }

  known: read Neighbor? = @neighbors.get(sender)
  if known is none { @advert_due = now }

  @should_review = true
  branch = known?.branch else free_branch(@neighbors)
  @neighbors[sender] = Neighbor {
    position: advert.position,
    stamp: advert.stamp,
    heard_at: now,
    branch,
    offer: advert.branches.get(@id),
  }
}

// Reusing the lowest number keeps addresses short. It's also how a newcomer inherits an address.
fn free_branch(neighbors: Map<NodeId, Neighbor>) -> Branch {
  claim every _, neighbor in neighbors { neighbor.branch != result }

  taken = Set.of(neighbors.map((_, neighbor) => neighbor.branch))
  var branch: Branch = 1
  while taken.has(branch) { branch += 1 }
  branch
}

// Whether a neighbor is sure not to descend from any address that we've held since we started. Such
// a descendant only has beats that came through us, and is deeper than we were, so it never passes.
// A restart loses the ranks, so a descendant from before it can pass.
//
// A dead root sends no new beats, so its tree can't grow back once it starts to fall apart. This is
// the feasibility rule of Babel.
fn Tree.is_feasible(self, position: Position) -> Bool {
  rank = @ranks.get(position.address.root) else return true
  position.beat > rank.beat
    or (position.beat == rank.beat and position.address.depth() < rank.depth)
}

// Prefers the lowest root, then the shallowest parent, and then not to move.
fn Tree.best_parent(self) -> NodeId? {
  claim if result is some(id) {
    @neighbors.get(id) is some(parent)
      and parent.offer is not none
      and parent.position.address.root < @id
      and parent.position.parent != @id
      and @is_feasible(parent.position)
  }

  var best: (NodeId, Size, Bool, NodeId)? = none
  for id, neighbor in @neighbors {
    address = neighbor.position.address
    if neighbor.offer is none or address.root >= @id { continue }

    // A restart loses the ranks, but a child from before it still names us as its parent.
    if neighbor.position.parent == @id or not @is_feasible(neighbor.position) { continue }

    preference = (address.root, address.depth(), @position.parent != id, id)
    if best is not some(so_far) or preference < so_far { best = preference }
  }

  (try best).3
}

// Forgets silent neighbors and chooses a parent. Returns an advert, if it's time to send one.
pub fn Tree.tick(edit self, now: Tick) -> Advert? {
  claim is_placed(@id, @position, @neighbors) and not follows_child(self)

  // Neighbors are told the true position and their own numbers, on every move and when it's due.
  claim if result is some(advert) {
    describes(advert, self) and advert.stamp == now
  } else {
    @position == old @position and now < old @advert_due
  }

  // No advert offers one number to two nodes.
  claim if result is some(advert) {
    every a, first in advert.branches {
      every b, second in advert.branches { a == b or first != second }
    }
  }

  // The silent neighbors are forgotten, and nothing else about any neighbor changes.
  claim every id: NodeId {
    if (old @neighbors).get(id) is some(before) and now - before.heard_at <= max_silence {
      @neighbors.get(id) == before
    } else {
      not @neighbors.has(id)
    }
  }

  if @neighbors.any((_, neighbor) => neighbor.is_silent(now)) {
    @should_review = true
    @neighbors.retain((_, neighbor) => not neighbor.is_silent(now))
  }

  is_due = now >= @advert_due
  if not is_due and not @should_review { return none }

  position = if @best_parent() is some(id) {
    @position_below(id)
  } else {
    Position {
      address: Address { root: @id },
      parent: none,
      beat: if is_due or @position.parent is not none { now } else { @position.beat },
    }
  }

  @should_review = false
  if not is_due and position == @position { return none }

  @ranks.put(position.address.root, Rank { beat: position.beat, depth: position.address.depth() })
  @position = position
  @advert_due = now + advert_period
  branches = Map.of_pairs(@neighbors.map((id, neighbor) => (id, neighbor.branch)))
  Advert { stamp: now, position: Frozen.of(@position), branches }
}

fn Tree.position_below(self, id: NodeId) -> Position {
  parent = @neighbors[id]
  branch = parent.offer else panic("a neighbor is only chosen once it has offered a branch")
  Position {
    address: parent.position.address.child(branch),
    parent: id,
    beat: parent.position.beat,
  }
}

// The claims on `hear` and `tick`, joined across a link. Two nodes that follow the same advert are
// each one link below its sender, by the numbers in the sender's own table, and never collide.
pub proof fn siblings_differ(parent: Tree, advert: Advert, a: Tree, b: Tree) {
  require describes(advert, parent), a.id != b.id
  require follows(a, parent.id, advert), follows(b, parent.id, advert)

  claim parent.neighbors.get(a.id) is some(child)
    and a.position.address == parent.position.address.child(child.branch)
  claim a.position.address != b.position.address
}

spec fn follows(tree: Tree, parent: NodeId, advert: Advert) -> Bool {
  has_heard(tree, parent, advert)
    and tree.position.parent == parent
    and is_placed(tree.id, tree.position, tree.neighbors)
}

// So what each call keeps is kept for as long as the node runs.
pub proof fn ranks_last(first: Tree, second: Tree, third: Tree) {
  require keeps_ranks(first, second), keeps_ranks(second, third)
  claim keeps_ranks(first, third)
}

// Joins the claims along any number of links, at any delay. Each of `nodes` is a node as it stood
// when it advertised, and follows the advert before its own. None is the first one at a later time.
pub proof fn no_node_descends_from_itself(nodes: [Tree], adverts: [Advert]) {
  require nodes.size > 0, adverts.size == nodes.size
  require every at in 0..nodes.size { describes(adverts[at], nodes[at]) }
  require every at in 1..nodes.size { follows(nodes[at], nodes[at - 1].id, adverts[at - 1]) }
  require is_placed(nodes[0].id, nodes[0].position, nodes[0].neighbors)

  spec last = nodes.size - 1
  spec top = nodes[0].position
  spec bottom = nodes[last].position
  claim bottom.address.root == top.address.root and bottom.beat == top.beat
  claim bottom.address.depth() == top.address.depth() + last
  claim last == 0 or not keeps_ranks(nodes[0], nodes[last])

  if last > 0 { no_node_descends_from_itself(nodes[..last], adverts[..last]) }
}
