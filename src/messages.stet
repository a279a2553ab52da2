// What nodes say to each other, and which packet may follow from which.
import ./address { Address, NodeId }
import ./contacts { Card, PacketId }
import ./detours { Detour, first_address, is_new }
import ./routing { Header }
import ./ticks { Tick }
import ./tree { Advert }

pub type Body =
  | traffic(PacketId, List<Detour>)
  | notice(has_traffic: Bool)  // The sender has moved. `has_traffic` is as in a Lookup.
  | bounce(NodeId, Address)    // Traffic for this node, sent to this address, was dropped.
  // The answers to a notice and to a lookup. Each gives the `since` of the card that came in it.
  | confirmation(stamp: Tick)
  | lookup_answer(stamp: Tick, asked_at: Tick)

// Every packet carries its sender's card, so that it can be answered.
pub data Packet { header: Header, sender: Card, body: Body }

// A search for a node, which spreads along the tree. It has come `hops` links from the asker.
pub data Lookup {
  wanted: NodeId,
  asker: Frozen<Card>,
  asked_at: Tick,
  hops: Size,
  // The asker has lately had a packet for or from that node, and hasn't merely answered it.
  has_traffic: Bool,
}

pub type Message = advert(Frozen<Advert>) | packet(Packet) | lookup(Lookup)

// The packet's number, if the message is traffic.
pub fn Message.traffic(self) -> PacketId? {
  if self is :packet(packet) and packet.body is :traffic(id, _) { id } else { none }
}

// The same packet, with a lower limit.
pub spec fn is_passed_on(sent: Packet, received: Packet) -> Bool {
  sent.body == received.body
    and sent.sender == received.sender
    and sent.header.recipient == received.header.recipient
    and sent.header.destination == received.header.destination
    and sent.header.limit is some(limit)
    and if received.header.limit is some(earlier) { limit < earlier }
}

// The same traffic, on one more detour, which it hasn't taken before.
pub spec fn is_readdressed(sent: Packet, received: Packet) -> Bool {
  sent.sender == received.sender
    and sent.header.recipient == received.header.recipient
    and received.body is :traffic(id, before)
    and sent.body is :traffic(sent_id, after)
    and sent_id == id
    and after.last() is some(detour)
    and after == before + [detour]
    and is_new(detour, before)
    and detour.from == received.header.destination
    and detour.card.id == received.header.recipient
    and detour.card.address == sent.header.destination
}

pub spec fn is_traffic(packet: Packet, id: PacketId, header: Header) -> Bool {
  packet.body is :traffic(carried, _) and carried == id and packet.header == header
}

spec fn is_answer(body: Body) -> Bool {
  body is :confirmation(_) | :lookup_answer(_, _) | :bounce(_, _)
}

spec fn is_addressed_to(sent: Packet, card: Card) -> Bool {
  sent.header.recipient == card.id and sent.header.destination == card.address
}

// An answer is never answered, so every exchange ends. Any answer to traffic is a bounce, which
// names the address that its sender used.
pub spec fn is_answer_to_packet(sent: Packet, received: Packet) -> Bool {
  is_addressed_to(sent, received.sender)
    and not is_answer(received.body)
    and if received.body is :traffic(_, taken) {
      sent.body == :bounce(received.header.recipient, first_address(received.header, taken))
    } else {
      sent.body == :confirmation(received.sender.since)
    }
}

// Whether the node `me` may send this packet for a message that it has received. A packet goes on
// or is answered, and a lookup is only answered by the node that it's looking for.
pub spec fn may_follow(sent: Packet, message: Message, me: NodeId) -> Bool {
  match message {
    :packet(received) => is_passed_on(sent, received)
      or is_readdressed(sent, received)
      or is_answer_to_packet(sent, received)
    :lookup(lookup) => lookup.wanted == me
      and is_addressed_to(sent, lookup.asker)
      and sent.body == :lookup_answer(lookup.asker.since, lookup.asked_at)
    :advert(_) => false
  }
}

// The node that confirms this card by this message, if any.
pub spec fn confirmer(card: Card, message: Message) -> NodeId? {
  :packet(packet) = message else return none
  is_confirmed =
    packet.body is :confirmation(stamp) | :lookup_answer(stamp, _) and stamp == card.since
  if packet.header.recipient == card.id and is_confirmed { packet.sender.id } else { none }
}

// Whether a message shows `me` that `other` has traffic with it.
pub spec fn shows_traffic(message: Message, me: NodeId, other: NodeId) -> Bool {
  match message {
    :packet(packet) => packet.header.recipient == me
      and packet.sender.id == other
      and packet.body is :traffic(_, _) | :notice(true)
    :lookup(lookup) => lookup.wanted == me and lookup.asker.id == other and lookup.has_traffic
    :advert(_) => false
  }
}

// Between detours, a packet can't circle: whatever nodes believe, its first limit bounds its hops.
pub proof fn hops_are_bounded(trail: [Packet], limit: Size) {
  require trail.size > 0 and trail[0].header.limit == limit
  require every at in 1..trail.size { is_passed_on(trail[at], trail[at - 1]) }
  claim trail.size <= limit + 1

  if trail.size > 1 and trail[1].header.limit is some(next) { hops_are_bounded(trail[1..], next) }
}

// Nor can it circle by detours, since it never takes one twice. However many it takes, it's still
// the same packet, and knows the address that its sender used.
pub proof fn detours_never_repeat(trail: [Packet], id: PacketId) {
  require trail.size > 0 and trail[0].body == :traffic(id, [])
  require every at in 1..trail.size {
    is_passed_on(trail[at], trail[at - 1]) or is_readdressed(trail[at], trail[at - 1])
  }

  spec last = trail[trail.size - 1]
  claim last.sender == trail[0].sender and last.header.recipient == trail[0].header.recipient
  claim last.body is :traffic(last_id, taken)
    and last_id == id
    and first_address(last.header, taken) == trail[0].header.destination
    and every at in 0..taken.size { is_new(taken[at], taken[..at]) }

  if trail.size > 1 { detours_never_repeat(trail[..trail.size - 1], id) }
}
