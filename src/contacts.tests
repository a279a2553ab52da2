const root = NodeId(0)
const friend = NodeId(3)
const packet = PacketId(1)

fn card(branch: u8, since: Tick = 0) -> Card {
  Card { id: friend, address: Address { root, path: [Int(branch)] }, since }
}

type Deed = send(PacketId, Card) | give_up(PacketId) | notify(Card) | look_up(NodeId)

// Goes through a whole tick as a node under `top` does, and returns what it would do.
fn Contacts.run_tick(edit self, top: NodeId, now: Tick) -> List<Deed> {
  var deeds = List<Deed>()
  for task in @tick(top, now) {
    match task {
      :serve_queue(id) => while @dequeue(id, top, now) is some(next) {
        deeds.push(match next {
          :send(sent, to) => :send(sent, to)
          :give_up(late) => :give_up(late)
        })
      }
      :notify(to) => deeds.push(:notify(to))
      :look_up(id) => deeds.push(:look_up(id))
    }
  }

  @forget_idle(now)
  deeds
}

fn Contacts.is_in_doubt(self, id: NodeId) -> Bool { @by_id[id].doubted_since is not none }

fn knowing_friend() -> Contacts {
  var contacts = Contacts.new()
  contacts.introduce(friend, 0)
  _ = contacts.learn(card(1))
  contacts
}

test "a packet waits for a lookup, and leaves once" {
  var contacts = Contacts.new()
  contacts.queue(friend, packet, 0)
  expect contacts.run_tick(root, 0) == [:look_up(friend)]
  expect contacts.learn(card(1))
  contacts.settle_notice(friend)
  expect contacts.run_tick(root, 1) == [:send(packet, card(1))]
  expect contacts.run_tick(root, 50) == []
}

test "lookups back off, and at last the packet and the correspondent are given up" {
  var contacts = Contacts.new(), lookups = List<Tick>(), given_up = List<Tick>()
  contacts.queue(friend, packet, 0)
  for now in 0..1000 {
    tasks = contacts.run_tick(root, now)
    if tasks.has(:look_up(friend)) { lookups.push(now) }
    if tasks.has(:give_up(packet)) { given_up.push(now) }
  }

  expect lookups == [0, 20, 60, 140, 300, 460]
  expect given_up == [600] and contacts.by_id.is_empty()
}

test "a stranger's card isn't kept" {
  var contacts = Contacts.new()
  expect not contacts.learn(card(1)) and contacts.by_id.is_empty()
}

test "a late card is ignored" {
  var contacts = knowing_friend()
  expect contacts.learn(card(3, since: 9))
  expect not contacts.learn(card(2, since: 5))
  contacts.queue(friend, packet, 10)
  expect contacts.run_tick(root, 10) == [:send(packet, card(3, since: 9))]
}

test "of two cards from one tick, the one after the move wins, and a restart beats both" {
  var contacts = knowing_friend()
  expect contacts.learn(Card { ..card(3, since: 9), moves: 1 })
  expect not contacts.learn(card(2, since: 9))
  expect contacts.learn(card(2, since: 10))
}

test "an address under another root isn't used" {
  var contacts = knowing_friend()
  contacts.queue(friend, packet, 0)
  expect contacts.run_tick(NodeId(1), 0) == [:look_up(friend)]
}

test "a bounce only casts doubt on the address that it names" {
  var contacts = knowing_friend()
  contacts.doubt(friend, card(2).address, 0)
  contacts.queue(friend, packet, 0)
  expect contacts.run_tick(root, 0) == [:send(packet, card(1))]

  contacts.doubt(friend, card(1).address, 1)
  contacts.queue(friend, packet, 1)
  expect contacts.run_tick(root, 1) == [:look_up(friend)]
  expect not contacts.learn(card(1), asked_at: 1)
  expect contacts.run_tick(root, 2) == [:send(packet, card(1))]
}

test "a doubt stops a queue part way, and the rest keep their order and their deadlines" {
  var contacts = knowing_friend()
  for now in 1..=3 { contacts.queue(friend, PacketId(now), now) }
  expect contacts.dequeue(friend, root, 602) == :send(PacketId(1), card(1))

  contacts.doubt(friend, card(1).address, 602)
  expect contacts.dequeue(friend, root, 602) == :give_up(PacketId(2))
  expect contacts.dequeue(friend, root, 602) is none
  expect contacts.dequeue(friend, root, 603) == :give_up(PacketId(3))
}

test "traffic with a correspondent is over at the tick on which it's forgotten" {
  var contacts = Contacts.new()
  contacts.keep(friend, 0)
  expect contacts.has_traffic_with(friend, 599) and not contacts.has_traffic_with(friend, 600)
}

fn doubting_since(tick: Tick) -> Contacts {
  var contacts = knowing_friend()
  contacts.doubt(friend, card(1).address, tick)
  contacts
}

test "a doubt outlasts the same card, but not a later one for the same address" {
  var contacts = doubting_since(5)
  _ = contacts.learn(card(1))
  expect contacts.is_in_doubt(friend)

  _ = contacts.learn(each(card(1, since: 2), Card { ..card(1), moves: 1 }))
  expect not contacts.is_in_doubt(friend)
}

test "only a lookup made since the first bounce can end a doubt" {
  var contacts = doubting_since(5)
  contacts.doubt(friend, card(1).address, 9)
  asked_at: Tick = each(4, 5, 6)
  _ = contacts.learn(card(1), asked_at)
  expect contacts.is_in_doubt(friend) == (asked_at == 4)
}

test "the answer to a fresh lookup ends a doubt, even if its card is late" {
  var contacts = knowing_friend()
  expect contacts.learn(card(2, since: 3))
  contacts.doubt(friend, card(2).address, 5)
  expect not contacts.learn(card(1), asked_at: 5)
  expect contacts.usable_card(friend, root) == card(2, since: 3)
}

test "a notice is followed by lookups until it's confirmed" {
  var contacts = knowing_friend()
  contacts.owe_notices()
  expect contacts.run_tick(root, 0) == [:notify(card(1))]
  expect contacts.run_tick(root, 19) == []
  expect contacts.run_tick(root, 20) == [:look_up(friend)]
  contacts.settle_notice(friend)
  expect contacts.run_tick(root, 60) == []
}

test "a notice follows a correspondent that has moved too" {
  var contacts = knowing_friend()
  contacts.owe_notices()
  expect contacts.run_tick(root, 0) == [:notify(card(1))]
  expect contacts.learn(card(2, since: 1))
  expect contacts.run_tick(root, 2) == [:notify(card(2, since: 1))]
}
