// The rules that each node follows. A node sees only its own state and the messages that reach it,
// and leaves what it wants done in its outbox. It's driven by `send`, `receive` and `tick`.
import ./address { Address, NodeId, distance }
import ./contacts {
  Card, Contact, Contacts, PacketId, Task, is_older, is_ready_to_send, is_recent, is_renewed,
  keeps_cards,
}
import ./detours { Detour, find_detour, first_address }
import ./messages {
  Body, Lookup, Message, Packet, confirmer, is_answer_to_packet, is_passed_on, is_readdressed,
  is_traffic, may_follow, shows_traffic,
}
import ./receipts { Receipts, Verdict, is_barred, still_bars }
import ./retries { Label, MessageId, Retries, Settings }
import ./routing { Drop, Header, Hop, decide, is_nearest, is_progress }
import ./ticks { Tick }
import ./tree {
  Advert, Tree, describes, follows_child, has_heard, is_only_heard, is_overtaken, is_placed,
  keeps_ranks,
}

part node_terms

pub type Action =
  | broadcast(Advert)
  | transmit(to: NodeId, Message, Label?)  // A first try, which has a label if it's held.
  | repeat(to: NodeId, Message, Label)
  | acknowledge(to: NodeId, MessageId)
  | deliver(PacketId, Header)
  // The rest only tell an observer what happened.
  | departed(PacketId, tree_distance: Size)
  | readdressed(PacketId, Detour)
  | dropped(PacketId, Header, Drop)
  | gave_up(PacketId)
  | abandoned(Message, Label)
  | moved(from: Address, to: Address)
  | learned(Card)

pub type Node {
  pub readonly tree: Tree,
  pub readonly contacts: Contacts,
  pub readonly retries: Retries<Message>,
  pub readonly receipts: Receipts,
  card: Card,
  outbox: List<Action> = [],
}
  // The card that a node hands out has its own id and its current address.
  claim @card.id == @tree.id and @card.address == @tree.position.address

  // Whatever address a node has come to hold, it only delivers what's meant for it.
  claim every action in @outbox {
    if action is :deliver(_, header) { header.recipient == @tree.id }
  }

  claim every method { @tree.id == old @tree.id }

  // Whichever method adds an action, the action is allowed, and none is changed or taken back.
  claim every method except [take_actions] {
    @outbox.size >= (old @outbox).size
      and every at in 0..(old @outbox).size { identical(@outbox[at], (old @outbox)[at]) }
      and every at in (old @outbox).size..@outbox.size { is_allowed(@tree, @outbox[at]) }
  }

  // A node moves only in its tick. Nothing else reports a move, or changes its ranks.
  claim every method except [tick, update_position] {
    @tree.position == old @tree.position
      and identical(@tree.ranks, old @tree.ranks)
      and every at in (old @outbox).size..@outbox.size { @outbox[at] is not :moved(_, _) }
  }

  // A node only readdresses a packet that it has received, and never one as it leaves its queue.
  claim every method except [receive, receive_copy, route_and_follow_up, route_once] {
    every at in (old @outbox).size..@outbox.size { @outbox[at] is not :readdressed(_, _) }
  }

  // No message, however late, replaces a correspondent's address with an older one.
  claim every method except [tick, tend_contacts] {
    keeps_cards(old @contacts.by_id, @contacts.by_id)
  }

  // Only time makes it forget a message that it has acted on, and not the loss of a neighbor.
  claim every method except [tick, receive_copy] { identical(@receipts, old @receipts) }

pub fn Node.new(id: NodeId, now: Tick) -> Node {
  // It never acts on a repeat that it could have handled before it restarted.
  claim every label: Label {
    every until: Int {
      if label.advert_stamp < now { is_barred(result.receipts, label, until) }
    }
  }

  card = Card { id, address: Address { root: id }, since: now }
  Node {
    tree: Tree.new(id),
    contacts: Contacts.new(may_have_restarted: now > 0),
    retries: Retries<Message>.new(id, now),
    receipts: Receipts.new(now),
    card,
  }
}

pub fn Node.set_link(edit self, neighbor: NodeId, settings: Settings) {
  @retries.set_link(neighbor, settings)
}

pub fn Node.has_actions(self) -> Bool { not @outbox.is_empty() }

pub fn Node.take_actions(edit self) -> List<Action> {
  claim result == old @outbox

  replace(edit @outbox, [])
}

// The packet leaves on the first tick at which the recipient's address is known.
pub fn Node.send(edit self, recipient: NodeId, packet: PacketId, now: Tick) {
  claim is_renewed(@contacts.by_id, recipient, now)

  @contacts.queue(recipient, packet, now)
}

// Acts on a message from a neighbor. Each claim is one rule, which node_terms.stet spells out.
pub fn Node.receive(edit self, neighbor: NodeId, take message: Message, now: Tick) {
  spec given = old message

  // What the node does about the message.
  claim if given is :packet(packet) {
    is_carried_out(@tree, old @contacts, packet, @outbox, (old @outbox).size)
  }

  claim sends_one_packet_at_most(given, old self, self)
  claim readdresses_only(given, old self, self)
  claim delivers_or_drops_only(given, old self, self)
  claim spreads_only(given, neighbor, old self, self)

  // What it remembers.
  claim believes_only_adverts(given, neighbor, old @tree, @tree, now)
  claim is_noted(given, old self, self, now)
  claim still_doubts(old self, self, cleared_by_message(old self, given))
  claim still_owes(old self, self, confirmer(@card, given))

  match take message {
    :advert(advert) => @tree.hear(neighbor, advert, now)
    :packet(packet) => @route_and_follow_up(packet, now)
    :lookup(lookup) => @receive_lookup(neighbor, lookup, now)
  }
}

// Receives one copy of a message that the neighbor holds.
pub fn Node.receive_copy(
  edit self,
  neighbor: NodeId,
  take message: Message,
  label: Label,
  now: Tick,
) -> Verdict {
  spec start = (old @outbox).size

  // Once it has acted on a message, it acts on no repeat of it, whatever other copies come between.
  claim if result is :first { is_barred(@receipts, label, now + label.span) }
  claim if label.is_repeat and is_barred(old @receipts, label, now) { result is not :first }
  claim still_bars(old @receipts, @receipts, now)

  // The acknowledgment comes first, and then a packet is dealt with as on any other link.
  claim if result is not :unsure { @outbox.get(start) == :acknowledge(neighbor, label.id) }
  claim if result is :first and old message is :packet(packet) {
    is_carried_out(@tree, old @contacts, packet, @outbox, start + 1)
  }

  // A copy that's discarded has no other effect.
  claim if result is not :first {
    @outbox.size == start + Int(result is :duplicate)
      and identical(@tree, old @tree)
      and identical(@contacts, old @contacts)
      and identical(@retries, old @retries)
  }

  verdict = @receipts.admit(label, now)
  if verdict is not :unsure { @outbox.push(:acknowledge(neighbor, label.id)) }
  if verdict is :first { @receive(neighbor, message, now) }
  verdict
}

pub fn Node.receive_acknowledgment(edit self, id: MessageId) { @retries.settle(id) }

// This is called once a tick, after that tick's messages have been received.
pub fn Node.tick(edit self, now: Tick) {
  spec start = (old @outbox).size
  spec before = (old @tree).position
  claim is_placed(@tree.id, @tree.position, @tree.neighbors) and not follows_child(@tree)
  claim keeps_ranks(old @tree, @tree)

  // A tick may forget a neighbor, but never changes what one has said.
  claim every id, neighbor in @tree.neighbors { (old @tree).neighbors.get(id) == neighbor }

  // Any change of position is advertised.
  claim if @tree.position != before { @outbox.get(start) is some(:broadcast(_)) }

  // A move is reported, just once, and from the address that the node held.
  claim if @tree.position.address != before.address { @outbox.get(start + 1) is some(:moved(_, _)) }
  claim every at in start..@outbox.size {
    if @outbox[at] is :moved(from, _) { at == start + 1 and from == before.address }
  }

  // Its card from before a move can never pass for the newer one, even within one tick.
  claim if @tree.position.address != before.address and (old @card).since <= now {
    is_older(old @card, @card)
  }

  // After a move, every other node that's a recent correspondent is owed a notice.
  claim if @tree.position.address != before.address {
    every id, earlier in old @contacts.by_id {
      if id != @tree.id and is_recent(earlier, now) {
        @contacts.by_id.get(id) is some(later) and later.is_owed_notice
      }
    }
  }

  claim still_bars(old @receipts, @receipts, now + 1)

  @update_position(now)

  // These tests only save time, at the many nodes that have nothing to do.
  if not @contacts.by_id.is_empty() { @tend_contacts(now) }
  if not @receipts.is_empty() { @receipts.tick(now) }
  if not @retries.is_empty() { @retry(now) }
}

fn Node.retry(edit self, now: Tick) {
  for task in take @retries.tick(@tree.neighbors, now) {
    match take task {
      :repeat(to, message, label) => @outbox.push(:repeat(to, message, label))
      :abandon(message, label) => @outbox.push(:abandoned(message, label))
    }
  }
}

fn Node.update_position(edit self, now: Tick) {
  // A node that moves owes a notice to every correspondent.
  claim if @tree.position.address != old @tree.position.address {
    every id, _ in old @contacts.by_id {
      @contacts.by_id.get(id) is some(contact) and contact.is_owed_notice
    }
  }

  advert = @tree.tick(now) else return
  @outbox.push(:broadcast(advert))
  if @tree.position.address == @card.address { return }

  @outbox.push(:moved(@card.address, @tree.position.address))
  @card = Card { id: @tree.id, address: @tree.position.address, since: now, moves: @card.moves + 1 }
  @contacts.owe_notices()
}

fn Node.packet_for(self, card: Card, take body: Body) -> Packet {
  Packet { header: Header { recipient: card.id, destination: card.address }, sender: @card, body }
}

// Sends or gives up the packets that are due, asks for addresses, and tells of any move.
fn Node.tend_contacts(edit self, now: Tick) {
  claim forgets_only_idle(old self, self, now)

  tasks = @contacts.tick(@tree.position.address.root, now)
  spec planned = self
  for at, task in tasks {
    invariant has_served(tasks[..at], planned, self, now)

    match task {
      :serve_queue(id) => @serve_queue(id, now)
      :notify(card) => @notify(card, now)
      :look_up(wanted) => @look_up(wanted, now)
    }
  }

  @contacts.forget_idle(now)
}

fn Node.notify(edit self, card: Card, now: Tick) {
  claim changes_only(@tree.id, none, old self, self)

  notice = @packet_for(card, :notice(@contacts.has_traffic_with(card.id, now)))
  @route_and_follow_up(notice, now)
}

fn Node.look_up(edit self, wanted: NodeId, now: Tick) {
  has_traffic = @contacts.has_traffic_with(wanted, now)
  lookup = Lookup { wanted, asker: Frozen.of(copy @card), asked_at: now, hops: 0, has_traffic }
  @spread(lookup, none, now)
}

// If this node itself drops a packet, the bounce comes at once, and stops the rest of the queue.
fn Node.serve_queue(edit self, id: NodeId, now: Tick) {
  claim has_served([:serve_queue(id)], old self, self, now)

  loop {
    invariant identical(@contacts, old @contacts)
      or has_served([:serve_queue(id)], old self, self, now)

    next = @contacts.dequeue(id, @tree.position.address.root, now) else return
    match next {
      :send(packet, card) => @depart(packet, card, now)
      :give_up(packet) => @outbox.push(:gave_up(packet))
    }
  }
}

fn Node.depart(edit self, packet: PacketId, card: Card, now: Tick) {
  proved require card.address.root == @tree.position.address.root
  proved require card.id == @tree.id or @contacts.by_id.get(card.id)?.card == card
  proved require @contacts.by_id.get(card.id)?.doubted_since is none
  claim changes_only(@tree.id, card.id, old self, self)

  @outbox.push(:departed(packet, distance(@tree.position.address, card.address)))
  @route_and_follow_up(@packet_for(card, :traffic(packet, [])), now)
}

// Routes a packet, and then the one that it leads to, if any: its answer, or itself readdressed.
fn Node.route_and_follow_up(edit self, take packet: Packet, now: Tick) {
  spec given = old packet
  spec message = Message.packet(given)
  claim is_carried_out(@tree, old @contacts, given, @outbox, (old @outbox).size)
  claim sends_one_packet_at_most(message, old self, self)
  claim readdresses_only(message, old self, self)
  claim delivers_or_drops_only(message, old self, self)
  claim changes_only(given.sender.id, may_doubt(given), old self, self)
  claim is_noted(message, old self, self, now)
  claim still_doubts(old self, self, cleared_by_message(old self, message))
  claim still_owes(old self, self, confirmer(@card, message))

  next = @route_once(packet, now) else return

  // The second packet ends no doubt, since either it's for another node or this node wrote it.
  // The proof holds without these two steps, but takes more than twice as long.
  spec between = self
  prove cleared_by_message(between, :packet(next)) is none or next.sender.id == @tree.id
  _ = @route_once(next, now)

  // So the doubts are as the first packet left them.
  prove still_doubts(between, self, none)
}

// Accepts, forwards or drops one packet. Returns the packet that it leads to, without routing that.
fn Node.route_once(edit self, take packet: Packet, now: Tick) -> Packet? {
  spec given = old packet
  spec message = Message.packet(given)
  spec start = (old @outbox).size

  // It only sends this packet, with a lower limit. `is_good_hop` says where that may go.
  claim every at in start..@outbox.size {
    if @outbox[at] is :transmit(_, :packet(sent), _) { is_passed_on(sent, given) }
  }

  // All that routing decides is done here, unless the packet can go no farther.
  claim match decide(@tree, given.header) {
    :forward(_) =>
      @outbox.size == start + 1 and is_carried_out(@tree, old @contacts, given, @outbox, start)
    :accept => is_carried_out(@tree, old @contacts, given, @outbox, start)
      and if given.body is :traffic(_, _) { result is none }
    :drop(_) => true
  }

  // It returns a packet that can go on, or an answer. Neither calls for another.
  claim if result is some(next) {
    if next.body is :traffic(_, _) {
      is_readdressed(next, given) and decide(@tree, next.header) is :forward(_)
    } else {
      next.sender == @card and is_answer_to_packet(next, given)
    }
  }

  claim readdresses_only(message, old self, self)
  claim delivers_or_drops_only(message, old self, self)
  claim changes_only(given.sender.id, may_doubt(given), old self, self)
  claim is_noted(message, old self, self, now)
  claim still_doubts(old self, self, cleared_by_message(old self, message))
  claim still_owes(old self, self, confirmer(@card, message))

  match decide(@tree, packet.header) {
    :accept => @accept(packet, now)
    :forward(hop) => {
      packet.header.limit = hop.distance
      @outbox.push(first_try(edit @retries, @tree, hop.neighbor, :packet(packet), now))
      none
    }
    :drop(reason) => {
      // Only traffic is readdressed or bounced. A node that gets no answer asks again.
      :traffic(id, taken) = packet.body else return none
      if find_detour(@tree, @contacts, packet.header, taken) is some(detour) {
        @outbox.push(:readdressed(id, detour))
        return Packet { ..packet, header: detour.header(), body: :traffic(id, taken + [detour]) }
      }

      @outbox.push(:dropped(id, packet.header, reason))
      used = first_address(packet.header, taken)
      @packet_for(packet.sender, :bounce(packet.header.recipient, used))
    }
  }
}

// Acts on a packet that's meant for this node, and returns its answer, if it needs one.
fn Node.accept(edit self, packet: Packet, now: Tick) -> Packet? {
  proved require packet.header.recipient == @tree.id
  spec message = Message.packet(packet)
  claim changes_only(packet.sender.id, may_doubt(packet), old self, self)
  claim is_noted(message, old self, self, now)
  claim still_doubts(old self, self, cleared_by_message(old self, message))
  claim still_owes(old self, self, confirmer(@card, message))

  sender = packet.sender
  match packet.body {
    :traffic(id, _) => {
      @contacts.keep(sender.id, now)
      @outbox.push(:deliver(id, packet.header))
    }
    :notice(has_traffic) => {
      @note_asker(sender, has_traffic, now)
      return @packet_for(sender, :confirmation(sender.since))
    }
    :confirmation(stamp) | :lookup_answer(stamp, _) => if stamp == @card.since {
      @contacts.settle_notice(sender.id)
    }
    :bounce(recipient, address) => @contacts.doubt(recipient, address, now)
  }

  @learn(sender, if packet.body is :lookup_answer(_, asked_at) { asked_at } else { none })
  none
}

fn Node.learn(edit self, card: Card, asked_at: Tick?) {
  claim still_doubts(old self, self, cleared_by(old self, card, asked_at))

  if @contacts.learn(card, asked_at) { @outbox.push(:learned(card)) }
}

// Takes note of the card in a notice or a lookup that this node is about to answer.
fn Node.note_asker(edit self, card: Card, has_traffic: Bool, now: Tick) {
  claim still_owes(old self, self, none)
  claim still_doubts(old self, self, cleared_by(old self, card, none))
  claim is_up_to_date(self, card)

  // If notices alone made correspondents, two nodes that kept moving would never forget each other.
  if has_traffic { @contacts.introduce(card.id, now) }
  @learn(card, none)
}

fn Node.receive_lookup(edit self, neighbor: NodeId, lookup: Lookup, now: Tick) {
  spec message = Message.lookup(lookup)
  claim sends_one_packet_at_most(message, old self, self)
  claim delivers_or_drops_only(message, old self, self)
  claim spreads_only(message, neighbor, old self, self)
  claim is_noted(message, old self, self, now)
  claim still_doubts(old self, self, cleared_by_message(old self, message))
  claim still_owes(old self, self, none)

  if lookup.wanted == @tree.id {
    @note_asker(lookup.asker, lookup.has_traffic, now)
    answer = @packet_for(lookup.asker, :lookup_answer(lookup.asker.since, lookup.asked_at))
    @route_and_follow_up(answer, now)
    return
  }

  // Each hop has to lead one link farther from the asker. So a lookup dies out even while the tree
  // is changing, and no node has to remember having seen it.
  own = @tree.position.address
  origin = lookup.asker.address
  if own.root == origin.root and distance(own, origin) == lookup.hops and @is_tree_link(neighbor) {
    @spread(lookup, neighbor, now)
  }
}

// Sends a lookup on every tree link but the one that it came by.
fn Node.spread(edit self, lookup: Lookup, came_from: NodeId?, now: Tick) {
  claim identical(@contacts, old @contacts) and identical(@tree, old @tree)
  claim every at in (old @outbox).size..@outbox.size {
    @outbox[at] is :transmit(to, :lookup(sent), _)
      and came_from != to
      and sent == Lookup { ..lookup, hops: lookup.hops + 1 }
  }

  for id, _ in @tree.neighbors {
    if came_from != id and @is_tree_link(id) {
      sent = Lookup { ..lookup, hops: lookup.hops + 1 }
      @outbox.push(first_try(edit @retries, @tree, id, :lookup(sent), now))
    }
  }
}

// Holds a message if its link has retries, and returns the action that sends it. This isn't a
// method, since `spread` calls it while looping over the neighbors, which a method could change.
inline fn first_try(
  edit retries: Retries<Message>,
  tree: Tree,
  to: NodeId,
  take message: Message,
  now: Tick,
) -> Action {
  label = retries.hold(to, message, tree.neighbors[to].stamp, now)
  :transmit(to, message, label)
}

fn Node.is_tree_link(self, id: NodeId) -> Bool {
  @tree.position.parent == id
    or (@tree.neighbors.get(id) is some(neighbor) and neighbor.position.parent == @tree.id)
}
