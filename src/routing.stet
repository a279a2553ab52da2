// What a node does with a packet: accept it, pass it to a nearer neighbor, or drop it.
import ./address { Address, NodeId, distance }
import ./tree { Neighbor, Tree }

// The part of a packet that routing looks at.
pub data Header {
  recipient: NodeId,
  // Where the sender, or the last node to readdress the packet, believes the recipient to be.
  destination: Address,
  // The distance at which the last hop believed this one to be. The next hop has to be nearer
  // still, so even two nodes with stale views of each other can't pass a packet back and forth.
  limit: Size? = none,
}

pub type Drop =
  | stale       // This node holds the address, but the packet is meant for another.
  | other_root  // The address is in a different tree.
  | dead_end    // No neighbor is nearer.

// A neighbor, and how far its advertised address is from a packet's destination.
pub data Hop { neighbor: NodeId, distance: Size }

pub type Decision = accept | forward(Hop) | drop(Drop)

// Whether a neighbor is strictly nearer the destination than this node is, and than the limit.
pub spec fn is_progress(tree: Tree, header: Header, neighbor: Neighbor) -> Bool {
  own = tree.position.address
  advertised = neighbor.position.address
  own.root == header.destination.root
    and advertised.root == header.destination.root
    and distance(advertised, header.destination) < distance(own, header.destination)
    and if header.limit is some(limit) { distance(advertised, header.destination) < limit }
}

pub fn decide(tree: Tree, header: Header) -> Decision {
  // A node accepts what's meant for it and nothing else, whatever address it holds.
  claim (result is :accept) == (header.recipient == tree.id)
  claim (result == :drop(:stale))
    == (header.recipient != tree.id and header.destination == tree.position.address)

  // A hop makes strict progress, and no neighbor is nearer, whether by a tree link or a side link.
  claim if result is :forward(hop) {
    tree.neighbors.get(hop.neighbor) is some(chosen)
      and is_progress(tree, header, chosen)
      and is_nearest(tree.neighbors, header.destination, hop)
  }

  // A packet is only dropped if there's no way to make progress.
  claim if result is :drop(_) {
    every _, neighbor in tree.neighbors { not is_progress(tree, header, neighbor) }
  }

  own = tree.position.address
  if header.recipient == tree.id { return :accept }
  if own.root != header.destination.root { return :drop(:other_root) }
  if own == header.destination { return :drop(:stale) }

  hop = nearest(tree.neighbors, header.destination) else return :drop(:dead_end)
  if hop.distance >= distance(own, header.destination) { return :drop(:dead_end) }
  if header.limit is some(limit) and hop.distance >= limit { return :drop(:dead_end) }
  :forward(hop)
}

pub spec fn is_nearest(neighbors: Map<NodeId, Neighbor>, destination: Address, hop: Hop) -> Bool {
  neighbors.get(hop.neighbor) is some(chosen)
    and chosen.position.address.root == destination.root
    and hop.distance == distance(chosen.position.address, destination)
    and every _, other in neighbors {
      if other.position.address.root == destination.root {
        hop.distance <= distance(other.position.address, destination)
      }
    }
}

// Of neighbors that are equally near, this returns the one that has been known longest.
fn nearest(neighbors: Map<NodeId, Neighbor>, destination: Address) -> Hop? {
  claim match result {
    some(hop) => is_nearest(neighbors, destination, hop)
    none => every _, other in neighbors { other.position.address.root != destination.root }
  }

  var best: Hop? = none
  for id, neighbor in neighbors {
    advertised = neighbor.position.address
    if advertised.root != destination.root { continue }

    hop = Hop { neighbor: id, distance: distance(advertised, destination) }
    if best is not some(so_far) or hop.distance < so_far.distance { best = hop }
  }

  best
}
