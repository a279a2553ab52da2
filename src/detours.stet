// When a node readdresses traffic that it would otherwise refuse or drop.
import ./address { Address, NodeId, distance }
import ./contacts { Card, Contacts }
import ./routing { Header, decide }
import ./tree { Tree }

// One readdressing: `node` replaced the address `from` with the one on `card`. A packet carries all
// of its own, oldest first, so nodes keep nothing about it.
pub data Detour { node: NodeId, from: Address, card: Card }

// The packet is routed afresh, so it has no limit.
pub fn Detour.header(self) -> Header { Header { recipient: @card.id, destination: @card.address } }

pub spec fn is_new(detour: Detour, taken: [Detour]) -> Bool {
  every earlier in taken { earlier.node != detour.node or earlier.card != detour.card }
}

// Whether a node may send a packet on this detour.
spec fn is_open(
  detour: Detour,
  tree: Tree,
  contacts: Contacts,
  header: Header,
  taken: [Detour],
) -> Bool {
  own = tree.position.address
  to = detour.card.address
  detour.node == tree.id
    and detour.from == header.destination
    and contacts.by_id.get(header.recipient) is some(contact)
    and contact.card == detour.card
    and contact.doubted_since is none
    and to != header.destination
    and to.root == own.root
    and is_new(detour, taken)
    and any _, neighbor in tree.neighbors {
      neighbor.position.address.root == to.root
        and distance(neighbor.position.address, to) < distance(own, to)
    }
}

// The way on, if there is one, for a packet that has come to a stop after the detours `taken`.
pub fn find_detour(tree: Tree, contacts: Contacts, header: Header, taken: [Detour]) -> Detour? {
  proved require header.recipient != tree.id
  claim every detour: Detour {
    (result == detour) == is_open(detour, tree, contacts, header, taken)
  }

  // A packet is never sent after anyone but its own recipient, or readdressed only to be dropped.
  claim if result is some(found) {
    found.card.id == header.recipient and decide(tree, found.header()) is :forward(_)
  }

  card = try contacts.usable_card(header.recipient, tree.position.address.root)
  if card.address == header.destination { return none }

  // Otherwise two nodes with different old cards could pass a packet back and forth forever.
  if taken.any(earlier => earlier.node == tree.id and earlier.card == card) { return none }

  detour = Detour { node: tree.id, from: header.destination, card }
  if decide(tree, detour.header()) is :forward(_) { detour } else { none }
}

// The address that a packet's sender used.
pub fn first_address(header: Header, taken: [Detour]) -> Address {
  taken.first()?.from else header.destination
}
