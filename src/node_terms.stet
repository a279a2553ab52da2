// The terms that the claims in node.stet are written in. None of this runs, and it's kept apart
// from the code on purpose, so that one slip can't change both.
part of node

// What a node may do, given its place in the tree.
spec fn is_allowed(tree: Tree, action: Action) -> Bool {
  own = tree.position.address
  match action {
    :broadcast(advert) => describes(advert, tree)
    :transmit(to, :packet(sent), _) => is_good_hop(tree, to, sent.header)
    :transmit(to, :lookup(_), _) => tree.neighbors.get(to) is some(neighbor)
      and (tree.position.parent == to or neighbor.position.parent == tree.id)
    :transmit(_, :advert(_), _) => false
    :repeat(to, _, label) => tree.neighbors.has(to) and label.is_repeat
    :deliver(_, header) => header.recipient == tree.id
    :dropped(_, header, reason) => header.recipient != tree.id
      and (reason is :stale) == (header.destination == own)
      and (reason is :other_root) == (header.destination.root != own.root)
      and every _, neighbor in tree.neighbors { not is_progress(tree, header, neighbor) }
    :readdressed(_, detour) => detour.node == tree.id
      and detour.card.address != detour.from
      and detour.card.address.root == own.root
    :moved(from, to) => to == own and from != to
    :acknowledge(_, _) | :departed(_, _) | :gave_up(_) | :abandoned(_, _) | :learned(_) => true
  }
}

// A packet goes to the neighbor that's nearest its destination, which is strictly nearer than this
// node, and carries that neighbor's distance as its limit.
spec fn is_good_hop(tree: Tree, to: NodeId, header: Header) -> Bool {
  own = tree.position.address
  header.limit is some(limit)
    and is_nearest(tree.neighbors, header.destination, Hop { neighbor: to, distance: limit })
    and own.root == header.destination.root
    and limit < distance(own, header.destination)
}

// The action at `at` does what routing decides, so a node can't keep the rules by doing nothing.
spec fn is_carried_out(
  tree: Tree,
  contacts: Contacts,
  packet: Packet,
  outbox: [Action],
  at: Int,
) -> Bool {
  match decide(tree, packet.header) {
    :forward(hop) => outbox.get(at) is some(:transmit(to, :packet(sent), _))
      and to == hop.neighbor
      and is_passed_on(sent, packet)
    :accept => if packet.body is :traffic(id, _) { outbox.get(at) == :deliver(id, packet.header) }
    :drop(reason) => if packet.body is :traffic(id, taken) {
      match find_detour(tree, contacts, packet.header, taken) {
        none => outbox.get(at) == :dropped(id, packet.header, reason)
        some(detour) => outbox.get(at) == :readdressed(id, detour)
          and outbox.get(at + 1) is some(:transmit(_, :packet(sent), _))
          and is_readdressed(sent, packet)
          and sent.body is :traffic(_, after)
          and after.last() == detour
      }
    }
  }
}

// A message leads to one packet at most, which is the same one sent on, or else its answer.
spec fn sends_one_packet_at_most(message: Message, before: Node, after: Node) -> Bool {
  every at in before.outbox.size..after.outbox.size {
    if after.outbox[at] is :transmit(_, :packet(sent), _) {
      at == after.outbox.size - 1 and may_follow(sent, message, after.tree.id)
    }
  }
}

// Only the packet that came is readdressed, and only to the address that's held for its recipient.
// The node does nothing more than send it on, so it neither bounces it nor renews the recipient.
spec fn readdresses_only(message: Message, before: Node, after: Node) -> Bool {
  every at in before.outbox.size..after.outbox.size {
    if after.outbox[at] is :readdressed(id, detour) {
      at == before.outbox.size
        and after.outbox.size <= at + 2
        and message is :packet(packet)
        and is_traffic(packet, id, packet.header)
        and detour.from == packet.header.destination
        and packet.header.recipient != before.tree.id
        and before.contacts.by_id.get(packet.header.recipient)?.card == detour.card
        and identical(after.contacts, before.contacts)
    }
  }
}

// Only the packet that came is delivered or dropped, just once, and under its own header.
spec fn delivers_or_drops_only(message: Message, before: Node, after: Node) -> Bool {
  every at in before.outbox.size..after.outbox.size {
    if after.outbox[at] is :deliver(id, header) | :dropped(id, header, _) {
      at == before.outbox.size and message is :packet(packet) and is_traffic(packet, id, header)
    }
  }
}

// Only the lookup that came is spread, and never back to the neighbor that it came from.
spec fn spreads_only(message: Message, neighbor: NodeId, before: Node, after: Node) -> Bool {
  every at in before.outbox.size..after.outbox.size {
    if after.outbox[at] is :transmit(to, :lookup(sent), _) {
      message is :lookup(received) and to != neighbor and is_spread(after.tree, sent, received)
    }
  }
}

// A lookup can't circle. Its count of hops rises, and it's only passed on by a node that's just
// that far from the asker.
spec fn is_spread(tree: Tree, sent: Lookup, received: Lookup) -> Bool {
  own = tree.position.address
  sent.wanted == received.wanted
    and sent.asker == received.asker
    and sent.asked_at == received.asked_at
    and sent.has_traffic == received.has_traffic
    and sent.hops == received.hops + 1
    and own.root == received.asker.address.root
    and distance(own, received.asker.address) == received.hops
}

// An advert is believed unless it was overtaken, and no other message changes the tree.
spec fn believes_only_adverts(
  message: Message,
  neighbor: NodeId,
  before: Tree,
  after: Tree,
  now: Tick,
) -> Bool {
  match message {
    :advert(advert) if is_overtaken(advert, neighbor, before) =>
      is_only_heard(neighbor, before, after, now)
    :advert(advert) => has_heard(after, neighbor, advert)
    :packet(_) | :lookup(_) => identical(after, before)
  }
}

// A packet only tells a node about its sender, though it may put one other in doubt. One that the
// node bounces to itself has its own card.
spec fn changes_only(sender: NodeId, doubted: NodeId?, before: Node, after: Node) -> Bool {
  every id: NodeId {
    id == sender or id == before.tree.id or match before.contacts.by_id.get(id) {
      none => not after.contacts.by_id.has(id)
      some(earlier) => after.contacts.by_id.get(id) is some(later)
        and identical(later, Contact { ..earlier, doubted_since: later.doubted_since })
        and (later.doubted_since == earlier.doubted_since
          or (doubted == id and earlier.doubted_since is none))
    }
  }
}

// The node whose address this packet, or its bounce, could put in doubt.
spec fn may_doubt(packet: Packet) -> NodeId? {
  match packet.body {
    :traffic(_, _) => packet.header.recipient
    :bounce(id, _) => id
    else => none
  }
}

// What a message has to do to a node's correspondents.
spec fn is_noted(message: Message, before: Node, after: Node, now: Tick) -> Bool {
  adds_only_for_traffic(message, before, after) and match message {
    :packet(packet) => if packet.header.recipient == after.tree.id {
      is_up_to_date(after, packet.sender)
        and renews_sender(after, packet, now)
        and doubts_bounced_address(after, packet)
    }
    :lookup(lookup) => if lookup.wanted == after.tree.id { is_up_to_date(after, lookup.asker) }
    :advert(_) => true
  }
}

// Only traffic of its own gives a node a new correspondent. Passing messages on never does.
spec fn adds_only_for_traffic(message: Message, before: Node, after: Node) -> Bool {
  every id: NodeId {
    after.contacts.by_id.has(id)
      == (before.contacts.by_id.has(id) or shows_traffic(message, after.tree.id, id))
  }
}

// If the card's owner is a correspondent, the node holds that card or one that's no older. So a
// correspondent's notice or lookup is never answered and then ignored.
spec fn is_up_to_date(node: Node, card: Card) -> Bool {
  if node.contacts.by_id.get(card.id) is some(contact) {
    contact.card is some(held) and not is_older(held, card)
  }
}

// The sender of delivered traffic is remembered for the full time, so it's told of any move.
spec fn renews_sender(node: Node, packet: Packet, now: Tick) -> Bool {
  if packet.body is :traffic(_, _) { is_renewed(node.contacts.by_id, packet.sender.id, now) }
}

// When another node bounces a correspondent's packet, that address is no longer trusted.
spec fn doubts_bounced_address(node: Node, packet: Packet) -> Bool {
  if packet.body is :bounce(id, address) and packet.sender.id != id {
    if node.contacts.by_id.get(id) is some(contact) and contact.card?.address == address {
      contact.doubted_since is not none
    }
  }
}

// Each notice that was owed to another node still is, unless that node is `settled`.
spec fn still_owes(before: Node, after: Node, settled: NodeId?) -> Bool {
  every id, earlier in before.contacts.by_id {
    if earlier.is_owed_notice and id != before.tree.id and settled != id {
      after.contacts.by_id.get(id) is some(later) and later.is_owed_notice
    }
  }
}

// The card's owner, if the card shows that it has moved or restarted since the one that's held, or
// comes in answer to a lookup that was made on or after the tick when the doubt began.
spec fn cleared_by(node: Node, card: Card, asked_at: Tick?) -> NodeId? {
  contact = try node.contacts.by_id.get(card.id)
  has_moved = contact.card is some(held) and is_older(held, card)
  is_fresh = asked_at is some(asked) and contact.doubted_since is some(began) and asked >= began
  if has_moved or is_fresh { card.id } else { none }
}

// The node that's no longer doubted after this message, if any.
spec fn cleared_by_message(node: Node, message: Message) -> NodeId? {
  match message {
    :packet(packet) if packet.header.recipient == node.tree.id => match packet.body {
      :lookup_answer(_, asked_at) => cleared_by(node, packet.sender, asked_at)
      else => cleared_by(node, packet.sender, none)
    }
    :lookup(lookup) => cleared_by(node, lookup.asker, none)
    :packet(_) | :advert(_) => none
  }
}

// Each doubt about another node still stands, from the same tick, unless that node is `cleared`.
spec fn still_doubts(before: Node, after: Node, cleared: NodeId?) -> Bool {
  every id, earlier in before.contacts.by_id {
    if earlier.doubted_since is not none and id != before.tree.id and cleared != id {
      after.contacts.by_id.get(id) is some(later) and later.doubted_since == earlier.doubted_since
    }
  }
}

// Only an idle correspondent is forgotten, and not one whose packet leaves at this tick.
spec fn forgets_only_idle(before: Node, after: Node, now: Tick) -> Bool {
  root = before.tree.position.address.root
  every id, earlier in before.contacts.by_id {
    if id != before.tree.id {
      if is_recent(earlier, now) or is_ready_to_send(earlier, root) {
        after.contacts.by_id.get(id) is some(later) and is_served(earlier, later, root, now)
      } else {
        not after.contacts.by_id.has(id)
      }
    }
  }
}

// A correspondent whose queue is served keeps its card, any doubt and what it's owed. Nothing
// renews it, or puts it in doubt, but a packet that leaves.
spec fn is_served(earlier: Contact, later: Contact, root: NodeId, now: Tick) -> Bool {
  later.card == earlier.card
    and later.is_owed_notice == earlier.is_owed_notice
    and if is_ready_to_send(earlier, root) {
      later.used_at == now
    } else {
      later.used_at == earlier.used_at
        and later.doubted_since == earlier.doubted_since
        and not is_ready_to_send(later, root)
    }
}

// The queues that these tasks name have been served, and no other correspondent has changed.
spec fn has_served(done: [Task], before: Node, after: Node, now: Tick) -> Bool {
  root = before.tree.position.address.root
  every id, earlier in before.contacts.by_id {
    if id != before.tree.id {
      after.contacts.by_id.get(id) is some(later)
        and if done.has(:serve_queue(id)) {
          is_served(earlier, later, root, now)
        } else {
          identical(later, earlier)
        }
    }
  }
}
