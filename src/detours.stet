// When a node readdresses traffic that it would otherwise refuse or drop.
import ./address { Address, NodeId }
import ./contacts { Card, Contacts }
import ./routing { Header, decide }
import ./tree { Tree }

// One readdressing: `node` replaced the address `from` with the one on `card`. A packet carries all
// of its own, oldest first, so nodes keep nothing about it.
pub data Detour { node: NodeId, from: Address, card: Card }

// The packet is routed afresh, so it has no limit.
pub fn Detour.header(self) -> Header { Header { recipient: @card.id, destination: @card.address } }

// The way on, if there is one, for a packet that has come to a stop after the detours `taken`.
pub fn find_detour(tree: Tree, contacts: Contacts, header: Header, taken: [Detour]) -> Detour? {
  card = try contacts.usable_card(header.recipient, tree.position.address.root)
  if card.address == header.destination { return none }

  // Otherwise two nodes with different old cards could pass a packet back and forth forever.
  if taken.any(earlier => earlier.node == tree.id and earlier.card == card) { return none }

  detour = Detour { node: tree.id, from: header.destination, card }
  if decide(tree, detour.header()) is :forward(_) { detour } else { none }
}

// The address that a packet's sender used.
pub fn first_address(header: Header, taken: [Detour]) -> Address {
  taken.first()?.from else header.destination
}
