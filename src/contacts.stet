// What one node knows of its correspondents: where they are, which packets wait for them, and
// whether they've heard that it moved.
import ./address { Address, NodeId }
import ./ticks { Tick }

// A packet waits this long for an address, and a correspondent is remembered this long after the
// last packet to or from it.
const patience = 600

// The wait for an answer doubles from the first of these to the second.
const first_wait = 20
const longest_wait = 160

pub type PacketId = distinct Int

// A node's own word on where it is. `since` is when it took that address, by its own clock.
// A node can start and move in one tick, so `moves`, its count since it started, breaks a tie.
pub data Card { id: NodeId, address: Address, since: Tick, moves: Size = 0 }

fn Card.is_later_than(self, other: Card) -> Bool { (@since, @moves) > (other.since, other.moves) }

pub spec fn is_older(card: Card, other: Card) -> Bool {
  card.since < other.since or (card.since == other.since and card.moves < other.moves)
}

data Waiting { packet: PacketId, since: Tick }

fn Waiting.is_overdue(self, now: Tick) -> Bool { now - @since >= patience }

// When to look a correspondent up again, and the length of the wait that ends then.
pub data Backoff { at: Tick, wait: Size }

pub data Contact {
  card: Card? = none,
  // When a packet to the card's address first bounced, if that address is still in doubt.
  doubted_since: Tick? = none,
  // It hasn't yet confirmed our current address.
  is_owed_notice: Bool = false,
  // A packet has been queued for it or accepted from it. Otherwise we've only answered it.
  has_traffic: Bool = false,
  waiting: Deque<Waiting> = Deque(),
  // This is set while a notice or a lookup is unanswered.
  backoff: Backoff? = none,
  used_at: Tick,
}

// This is for an observer, such as a test.
pub fn Contact.queued_packets(self) -> List<PacketId> { @waiting.map(each => each.packet) }

fn Contact.is_idle(self, now: Tick) -> Bool { now - @used_at >= patience }

// What the node has to do for a correspondent.
pub type Task = serve_queue(NodeId) | notify(Card) | look_up(NodeId)

// How a packet leaves its queue.
pub type Dequeued = send(PacketId, Card) | give_up(PacketId)

pub type Contacts {
  pub readonly by_id: Map<NodeId, Contact> = Map(),
  // Others may hold an address of ours from before we started.
  may_have_restarted: Bool,
}
  // A card is filed under its owner, so nothing for one correspondent is addressed to another.
  claim every id, contact in @by_id {
    if contact.card is some(card) { card.id == id }
  }

  claim every method except [forget_idle] { keeps_cards(old @by_id, @by_id) }

// Nobody is forgotten, and no card is lost or gives way to an older one.
pub spec fn keeps_cards(before: Map<NodeId, Contact>, after: Map<NodeId, Contact>) -> Bool {
  every id, earlier in before {
    after.get(id) is some(later)
      and if earlier.card is some(held) { later.card is some(card) and not is_older(card, held) }
  }
}

pub spec fn is_recent(contact: Contact, now: Tick) -> Bool { now - contact.used_at < patience }

// The node is a correspondent, and the time for which it's remembered starts now.
pub spec fn is_renewed(by_id: Map<NodeId, Contact>, id: NodeId, now: Tick) -> Bool {
  by_id.get(id) is some(contact) and contact.used_at == now
}

pub spec fn is_ready_to_send(contact: Contact, root: NodeId) -> Bool {
  not contact.waiting.is_empty()
    and contact.doubted_since is none
    and contact.card?.address.root == root
}

pub fn Contacts.new(may_have_restarted: Bool = false) -> Contacts {
  Contacts { may_have_restarted }
}

// Makes a node a correspondent, or keeps it one. A new one is owed a notice, since it may hold an
// address of ours from before we restarted or forgot it.
pub fn Contacts.keep(edit self, id: NodeId, now: Tick) {
  edit contact = @by_id.get_or_insert(id, Contact { is_owed_notice: true, used_at: now })
  contact.used_at = now
  contact.has_traffic = true
}

pub fn Contacts.has_traffic_with(self, id: NodeId, now: Tick) -> Bool {
  @by_id.get(id) is some(contact) and contact.has_traffic and not contact.is_idle(now)
}

// A node that has traffic for us is a correspondent from when we answer it, and not just from its
// first packet. We may move before that packet comes, and its notice may overtake that packet.
pub fn Contacts.introduce(edit self, id: NodeId, now: Tick) {
  // If our answer is lost, the asker asks again, unless we answered it before a restart.
  if not @by_id.has(id) {
    @by_id[id] = Contact { is_owed_notice: @may_have_restarted, used_at: now }
  }
}

pub fn Contacts.queue(edit self, recipient: NodeId, packet: PacketId, now: Tick) {
  @keep(recipient, now)
  @by_id[recipient].waiting.push_back(Waiting { packet, since: now })
}

// Takes the first packet from a correspondent's queue, if it can be sent or its time is up. They're
// taken one at a time, because sending one may put the address in doubt for those behind it.
pub fn Contacts.dequeue(edit self, id: NodeId, root: NodeId, now: Tick) -> Dequeued? {
  // A packet is only addressed to the node that it was queued for, and under this node's root. It
  // isn't sent while that address is in doubt, and isn't given up early.
  claim if (old @by_id).get(id) is some(contact) and contact.waiting.first() is some(first) {
    if is_ready_to_send(contact, root) {
      result is some(:send(packet, card)) and packet == first.packet and contact.card == card
    } else if now - first.since >= patience {
      result == :give_up(first.packet)
    } else {
      result is none
    }
  } else {
    result is none
  }

  // However long a packet waited, its recipient is remembered for the full time after it leaves.
  claim if result is some(:send(_, _)) { is_renewed(@by_id, id, now) }

  edit contact = @by_id.get(id) else return none
  if not contact.has_packet_due(root, now) { return none }

  packet = (try contact.waiting.pop_front()).packet
  card = copy contact.usable_card(root) else return :give_up(packet)
  contact.used_at = now
  :send(packet, card)
}

// Records where a correspondent is, and returns whether that's news. This is also the one place
// where a doubt ends. If the card came in the answer to a lookup, `asked_at` is when we made that.
pub fn Contacts.learn(edit self, card: Card, asked_at: Tick? = none) -> Bool {
  // A late card never replaces a newer one, and any other is believed.
  claim if (old @by_id).get(card.id) is some(before) {
    is_late = before.card is some(held) and is_older(card, held)
    @by_id.get(card.id) is some(after) and after.card == if is_late { before.card } else { card }
  }

  edit contact = @by_id.get(card.id) else return false
  if contact.is_doubt_ended_by(card, asked_at) { contact.doubted_since = none }
  if contact.card is some(held) and held.is_later_than(card) { return false }

  is_news = contact.card?.address != card.address
  contact.card = card
  if is_news { contact.backoff = none }  // A notice that went to the old address can go again.
  is_news
}

// It takes word that the owner has moved or restarted, or the answer to a lookup made since the
// doubt began. The same card again shows nothing, since it may have been sent before its owner
// left.
fn Contact.is_doubt_ended_by(self, card: Card, asked_at: Tick?) -> Bool {
  began = @doubted_since else return false
  (@card is some(held) and card.is_later_than(held)) or (asked_at is some(asked) and asked >= began)
}

// Stops using an address from which a packet has bounced.
pub fn Contacts.doubt(edit self, id: NodeId, address: Address, now: Tick) {
  edit contact = @by_id.get(id) else return
  if contact.card?.address == address and contact.doubted_since is none {
    contact.doubted_since = now
  }
}

pub fn Contacts.owe_notices(edit self) {
  claim every id, _ in old @by_id { @by_id.get(id) is some(contact) and contact.is_owed_notice }

  for _, edit contact in @by_id {
    contact.is_owed_notice = true
    contact.backoff = none
  }
}

// The correspondent has confirmed our current address.
pub fn Contacts.settle_notice(edit self, id: NodeId) {
  edit contact = @by_id.get(id) else return
  contact.is_owed_notice = false
}

// Returns what's due at a node that's under `root`, which does that and then calls `forget_idle`.
pub fn Contacts.tick(edit self, root: NodeId, now: Tick) -> List<Task> {
  claim every id, contact in old @by_id {
    if is_ready_to_send(contact, root) { result.has(:serve_queue(id)) }
  }

  // A notice that's owed is asked for at once, and again whenever the wait for an answer is over.
  claim every id, contact in old @by_id {
    if contact.is_owed_notice and (contact.backoff is not some(backoff) or backoff.at <= now) {
      any task in result {
        task == :look_up(id) or (task is :notify(card) and card.id == id)
      }
    }
  }

  // Nothing changes here but the waits for answers.
  claim every id, earlier in old @by_id {
    @by_id.get(id) is some(later)
      and identical(later, Contact { ..earlier, backoff: later.backoff })
  }

  var tasks = List<Task>()
  for id, edit contact in @by_id {
    if contact.has_packet_due(root, now) { tasks.push(:serve_queue(id)) }
    contact.ask(id, root, now, edit tasks)
  }

  tasks
}

// Any packet that waited for an idle correspondent is at least as old, so it has been given up.
pub fn Contacts.forget_idle(edit self, now: Tick) {
  claim every id, earlier in old @by_id {
    if is_recent(earlier, now) { identical(@by_id.get(id), earlier) } else { not @by_id.has(id) }
  }

  @by_id.retain((_, contact) => not contact.is_idle(now))
}

// A correspondent's card, if it's under `root` and isn't in doubt.
pub fn Contacts.usable_card(self, id: NodeId, root: NodeId) -> read Card? {
  (try @by_id.get(id)).usable_card(root)
}

fn Contact.usable_card(self, root: NodeId) -> read Card? {
  if @card is some(card) and card.address.root == root and @doubted_since is none {
    card
  } else {
    none
  }
}

fn Contact.has_packet_due(self, root: NodeId, now: Tick) -> Bool {
  @waiting.first() is some(oldest) and (@usable_card(root) is not none or oldest.is_overdue(now))
}

// Whether some packet can't be sent at this tick, and will still be waiting after it.
fn Contact.needs_address(self, root: NodeId, now: Tick) -> Bool {
  @waiting.last() is some(newest) and @usable_card(root) is none and not newest.is_overdue(now)
}

// A notice goes straight to the correspondent at first. If that isn't answered, the correspondent
// may have moved too, so we look it up. A lookup carries our card, and serves as the notice.
// This comes before the queue is served, so a doubt that arises there leads to a lookup next tick.
fn Contact.ask(edit self, id: NodeId, root: NodeId, now: Tick, edit tasks: List<Task>) {
  if not @is_owed_notice and not @needs_address(root, now) {
    @backoff = none
    return
  }

  if @backoff is some(backoff) {
    if now < backoff.at { return }
    tasks.push(:look_up(id))
    wait = min(2 * backoff.wait, longest_wait)
    @backoff = Backoff { at: now + wait, wait }
  } else {
    tasks.push(if @usable_card(root) is some(card) { :notify(card) } else { :look_up(id) })
    @backoff = Backoff { at: now + first_wait, wait: first_wait }
  }
}
