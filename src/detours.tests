import ./samples { at, tree_among }
import ./ticks { Tick }

const me = NodeId(5)
const friend = NodeId(8)
const stranger = NodeId(99)

fn card(address: Address, since: Tick = 0) -> Card { Card { id: friend, address, since } }

// We're at 0.1, below the root. A side link leads to node 3, which is another root.
fn sample_tree() -> Tree { tree_among(me, [(0, at([])), (3, at([], root: 3))]) }

fn holding(held: Card) -> Contacts {
  var contacts = Contacts.new()
  contacts.introduce(held.id, 0)
  _ = contacts.learn(held)
  contacts
}

// Where a packet goes that came for our friend at 0.1.2, which nobody holds.
fn new_address(contacts: Contacts, taken: [Detour] = []) -> Address? {
  header = Header { recipient: friend, destination: at([1, 2]), limit: 1 }
  find_detour(sample_tree(), contacts, header, taken)?.card.address
}

test "a packet is readdressed to where its recipient is, even if that's beyond its limit" {
  expect new_address(holding(card(at([2, 2, 2])))) == at([2, 2, 2])
}

test "a packet is only readdressed to its own recipient's address" {
  var contacts = holding(Card { ..card(at([2])), id: stranger })
  expect new_address(contacts) is none

  contacts.introduce(friend, 0)
  expect new_address(contacts) is none
}

test "a packet that its limit has stopped isn't readdressed to the address that it has" {
  header = Header { recipient: friend, destination: at([2]), limit: 1 }
  expect find_detour(sample_tree(), holding(card(at([2]))), header, []) is none
}

test "an address under another root isn't used, even if a neighbor is under that root" {
  expect new_address(holding(card(at([2], root: 3)))) is none
}

test "an address that's in doubt isn't used" {
  var contacts = holding(card(at([2])))
  contacts.doubt(friend, at([2]), 0)
  expect new_address(contacts) is none
}

test "a packet is only readdressed if some neighbor is nearer the new address" {
  expect new_address(holding(card(at([1, 3])))) is none
  expect new_address(holding(card(at([1])))) is none
}

test "a node uses each card once for a packet, whoever else has used it" {
  earlier = Detour { node: me, from: at([1, 7]), card: card(at([2])) }
  expect new_address(holding(card(at([2]))), [earlier]) is none
  expect new_address(holding(card(at([2]))), [Detour { ..earlier, node: stranger }]) == at([2])
  expect new_address(holding(card(at([2]), since: 9)), [earlier]) == at([2])
}

test "the sender's address outlasts any number of detours" {
  first = Detour { node: stranger, from: at([7]), card: card(at([8])) }
  second = Detour { node: me, from: at([8]), card: card(at([9])) }
  expect first_address(second.header(), [first, second]) == at([7])
  expect first_address(second.header(), []) == at([9])
}
