import ./address { Branch }
import ./samples { advert_from, at }

const parent = NodeId(0)
const me = NodeId(5)
const child = NodeId(6)
const sibling = NodeId(7)
const friend = NodeId(8)
const id = PacketId(1)

fn friend_card() -> Card { Card { id: friend, address: at([3]), since: 0 } }

fn advert(path: [Branch], above: NodeId?, offer: Branch, now: Tick) -> Message {
  :advert(Frozen.of(advert_from(at(path), [(me, offer)], above, beat: now, stamp: now)))
}

// A node at 0.1, with a child at 0.1.2 and a side link to 0.2.
fn sample_node() -> Node {
  var node = Node.new(me, 0)
  node.receive(parent, advert([], none, 1, 0), 0)
  node.receive(child, advert([1, 2], me, 1, 0), 0)
  node.receive(sibling, advert([2], parent, 1, 0), 0)
  node.tick(1)
  _ = node.take_actions()
  node
}

fn from_friend(recipient: NodeId, path: [Branch], take body: Body) -> Message {
  :packet(Packet {
    header: Header { recipient, destination: at(path) },
    sender: friend_card(),
    body,
  })
}

fn Node.take_packets(edit self) -> List<Body> {
  @take_actions()
    .filter_map(action => if action is :transmit(_, :packet(sent), _) { sent.body } else { none })
}

fn Node.take_lookups(edit self) -> List<NodeId> {
  @take_actions()
    .filter_map(action => if action is :transmit(to, :lookup(_), _) { to } else { none })
}

fn lookup(wanted: NodeId, hops: Size) -> Message {
  :lookup(Lookup { wanted, asker: Frozen.of(friend_card()), asked_at: 1, hops, has_traffic: true })
}

test "the heir to an address refuses the last owner's packet, and bounces it" {
  var node = sample_node()
  node.receive(parent, from_friend(NodeId(99), [1], :traffic(id, [])), 2)
  actions = node.take_actions()
  expect actions.size == 2 and actions[0] is :dropped(_, _, :stale)
  expect actions[1] is :transmit(_, :packet(sent), _) and sent.body == :bounce(NodeId(99), at([1]))
  expect node.contacts.by_id.is_empty()
}

test "the heir to an address doesn't confirm the last owner's notice" {
  var node = sample_node()
  node.receive(parent, from_friend(NodeId(99), [1], :notice(true)), 2)
  expect node.take_actions().is_empty()
}

test "a node that moves tells its correspondent, until the new address is confirmed" (
  confirms_new_address: Bool,
) {
  var node = sample_node()
  node.receive(parent, from_friend(me, [1], :traffic(id, [])), 2)
  expect node.take_actions()[0] is :deliver(_, _)

  node.receive(parent, advert([], none, 4, 3), 3)
  node.tick(3)
  expect node.take_packets() == [:notice(true)]

  stamp: Tick = if confirms_new_address { 3 } else { 1 }
  node.receive(parent, from_friend(me, [4], :confirmation(stamp)), 5)
  node.tick(23)
  expect node.take_lookups().is_empty() == confirms_new_address
}

test "a lookup spreads along tree links, away from the asker" {
  var node = sample_node()
  node.receive(parent, lookup(NodeId(99), 2), 2)
  expect node.take_lookups() == [child]
}

test "a lookup that has strayed from the tree goes no farther" {
  var node = sample_node()
  node.receive(parent, lookup(NodeId(99), 3), 2)
  node.receive(sibling, lookup(NodeId(99), 2), 2)
  expect node.take_actions().is_empty()
}

test "the node that's looked up answers" {
  var node = sample_node()
  node.receive(parent, lookup(me, 2), 2)
  expect node.take_packets() == [:lookup_answer(0, 1)]
}

test "after a bounce, the next packet waits for a lookup" {
  var node = sample_node()
  node.send(friend, id, 2)
  node.receive(parent, from_friend(me, [1], :confirmation(1)), 2)
  node.tick(2)
  expect node.take_packets() == [:traffic(id, [])]

  header = Header { recipient: me, destination: at([1]) }
  heir = Card { ..friend_card(), id: NodeId(99) }
  node.receive(parent, :packet(Packet { header, sender: heir, body: :bounce(friend, at([3])) }), 6)
  node.send(friend, PacketId(2), 6)
  node.tick(6)
  expect node.take_lookups() == [parent, child]
}

// The sample node's packets, queued at these ticks, are released at tick 610 to an address below
// it that nobody holds. Returns what it does with packets and lookups from then on, and when.
fn after_dead_end(queued_at: [Tick]) -> List<Text> {
  var node = sample_node(), lines = List<Text>()
  for now in 2..=700 {
    node.receive(parent, advert([], none, 1, now), now)
    for index, tick in queued_at {
      if tick == now { node.send(friend, PacketId(index + 1), now) }
    }

    if now == 610 {
      header = Header { recipient: me, destination: at([1]) }
      sender = Card { ..friend_card(), address: at([1, 9]) }
      node.receive(parent, :packet(Packet { header, sender, body: :confirmation(1) }), now)
    }

    node.tick(now)
    for action in node.take_actions() {
      if action is :dropped(packet, _, _) { lines.push("{now} drops {Int(packet)}") }
      if action is :gave_up(packet) { lines.push("{now} gives up {Int(packet)}") }
      if action is :transmit(_, :lookup(_), _) and now >= 610 { lines.push("{now} looks") }
    }
  }

  lines
}

test "the packets behind one that its sender drops are looked up next tick, and keep deadlines" {
  expect after_dead_end([10, 10, 11, 40]) == [
    "610 drops 1",
    "610 gives up 2",
    "611 gives up 3",
    "611 looks",
    "631 looks",
    "640 gives up 4",
  ]
}

test "a node that moves just after answering a lookup tells the asker" {
  var node = sample_node()
  node.receive(parent, lookup(me, 2), 2)
  node.receive(parent, advert([], none, 4, 3), 3)
  node.tick(3)
  expect node.take_packets() == [:lookup_answer(0, 1), :notice(false)]
}

test "a notice that overtakes the first packet isn't undone by it" {
  var node = sample_node()
  newer = Card { id: friend, address: at([9]), since: 1 }
  header = Header { recipient: me, destination: at([1]) }
  node.receive(parent, :packet(Packet { header, sender: newer, body: :notice(true) }), 2)
  node.receive(parent, from_friend(me, [1], :traffic(id, [])), 3)
  expect node.contacts.by_id[friend].card == newer
}

test "a sender that this node doesn't remember is told where it is" {
  var node = sample_node()
  node.receive(parent, from_friend(me, [1, 2], :traffic(id, [])), 2)
  node.tick(2)
  expect node.take_packets() == [:notice(true)]
}

// The asker may have been answered before the restart, and then won't ask again if this one is
// lost.
test "only a restarted node follows its answer to a lookup with a notice" (has_restarted: Bool) {
  var node = Node.new(me, if has_restarted { 1 } else { 0 })
  node.receive(parent, advert([], none, 1, 1), 1)
  node.tick(1)
  node.receive(parent, lookup(me, 2), 2)
  expect node.take_packets() == [:lookup_answer(0, 1)]

  node.tick(2)
  expect node.take_packets().any(body => body is :notice(_)) == has_restarted
}

test "a stranger's notice is confirmed, but only one about traffic makes it a correspondent" (
  has_traffic: Bool,
) {
  var node = sample_node()
  node.receive(parent, from_friend(me, [1], :notice(has_traffic)), 2)
  expect node.take_packets() == [:confirmation(0)]
  expect node.contacts.by_id.has(friend) == has_traffic
}

test "a packet that a node sends to itself is given up, and leaves nothing behind" {
  var node = Node.new(me, 0)
  node.send(me, id, 0)
  for now in 0..=600 { node.tick(now) }
  expect node.take_actions().filter(action => action is not :broadcast(_)) == [:gave_up(id)]
  expect node.contacts.by_id.is_empty()
}

fn label_from(sender: NodeId) -> Label {
  Label { id: MessageId { sender, started_at: 0, number: 0 }, advert_stamp: 0, span: 90 }
}

test "each copy is acknowledged at once, and only the first is passed on" {
  var node = sample_node()
  (message, label) = (lookup(NodeId(99), 2), label_from(parent))
  _ = node.receive_copy(parent, message, label, 2)
  expect node.take_actions() is [:acknowledge(_, _), :transmit(_, :lookup(_), _)]

  _ = node.receive_copy(parent, message, Label { ..label, is_repeat: true }, 4)
  expect node.take_actions() == [:acknowledge(parent, label.id)]
}

test "a node remembers a message for longer than it remembers the neighbor that sent it" {
  var node = sample_node()
  (message, label) = (from_friend(me, [1], :traffic(id, [])), label_from(parent))
  expect node.receive_copy(parent, message, label, 2) == :first
  for now in 2..92 { node.tick(now) }
  expect node.tree.neighbors.is_empty()
  expect node.receive_copy(parent, message, Label { ..label, is_repeat: true }, 92) == :duplicate
}

test "a repeat is the same hop, and comes last in the tick, even when the node moves" {
  var node = sample_node()
  node.set_link(parent, Settings { delay: 1, jitter: 0, retries: 1 })
  node.receive(child, from_friend(NodeId(99), [9], :traffic(id, [])), 2)
  [:transmit(to, message, some(label))] = node.take_actions() else panic("it's passed on and held")

  node.receive(parent, advert([5, 5], sibling, 1, 4), 4)
  node.receive(sibling, advert([9], parent, 1, 4), 4)
  node.send(friend, PacketId(2), 4)
  node.tick(4)
  expect node.tree.position.address == at([9, 1])
  expect node.take_actions().last() == :repeat(to, message, Label { ..label, is_repeat: true })
}

fn Node.hold_for_parent(edit self, now: Tick) -> Label {
  @set_link(parent, Settings { delay: 1, jitter: 0, retries: 1 })
  @receive(child, from_friend(NodeId(99), [9], :traffic(id, [])), now)
  [:transmit(_, _, some(label))] = @take_actions() else panic("it's passed on and held")
  label
}

// An advert that's heard after its sender restarts may still predate the restart.
test "a label says when the latest advert was sent, and not when one was last heard" {
  var node = sample_node()
  node.receive(parent, advert([], none, 1, 5), 8)
  node.receive(parent, advert([], none, 1, 3), 9)
  expect node.hold_for_parent(9).advert_stamp == 5
}

test "an acknowledgment settles a message, but doesn't end a silence" {
  var node = sample_node()
  node.receive_acknowledgment(node.hold_for_parent(38).id)
  expect node.retries.held.is_empty()

  node.tick(41)
  expect not node.tree.neighbors.has(parent)
}

const mover = NodeId(9)

// The sample node, once it has heard at tick 2 that a correspondent has moved to 0.2.7.
fn knowing_mover() -> Node {
  var node = sample_node()
  header = Header { recipient: me, destination: at([1]) }
  sender = Card { id: mover, address: at([2, 7]), since: 1 }
  node.receive(sibling, :packet(Packet { header, sender, body: :notice(true) }), 2)
  _ = node.take_actions()
  node
}

test "traffic that would be refused or dropped goes on at once, with no bounce or renewal" {
  var node = knowing_mover()
  destination = each(at([1]), at([1, 9]), Address { root: mover })
  header = Header { recipient: mover, destination, limit: 0 }
  node.receive(parent, :packet(Packet { header, sender: friend_card(), body: :traffic(id, []) }), 9)
  [:readdressed(_, detour), :transmit(to, :packet(sent), _)] =
    node.take_actions() else panic("it's readdressed and sent on")

  expect detour.from == destination and to == sibling
  expect sent.header == Header { recipient: mover, destination: at([2, 7]), limit: 1 }
  expect sent.sender == friend_card() and sent.body == :traffic(id, [detour])
  expect node.contacts.by_id == knowing_mover().contacts.by_id
}

test "traffic that can still go on to an old address does" {
  var node = knowing_mover()
  node.receive(parent, from_friend(mover, [1, 2], :traffic(id, [])), 9)
  expect node.take_actions() is [:transmit(to, _, _)] and to == child
}

test "notices, answers and bounces aren't readdressed" {
  var node = knowing_mover()
  body: Body = each(:notice(true), :confirmation(1), :lookup_answer(1, 1), :bounce(child, at([4])))
  node.receive(parent, from_friend(mover, [1], body), 9)
  expect node.take_actions().is_empty()
}

test "a readdressed packet is refused under its last address, and bounced under its first" {
  var node = sample_node()
  card = Card { id: mover, address: at([1]), since: 0 }
  detour = Detour { node: sibling, from: at([2, 7]), card }
  node.receive(sibling, from_friend(mover, [1], :traffic(id, [detour])), 9)
  actions = node.take_actions()
  expect actions[0] is :dropped(_, header, :stale) and header.destination == at([1])
  expect actions[1] is :transmit(_, :packet(sent), _) and sent.body == :bounce(mover, at([2, 7]))
}
