// Two nodes talk through a root that the test plays. It renumbers them, and delays, loses and
// bounces their messages at random. It knows which lookup each answer is for, so it can tell by
// itself when one node has to doubt the other's address.
import random
import ./address { Address, Branch, NodeId }
import ./contacts { Card, PacketId }
import ./messages { Body, Message, Packet }
import ./node { Node }
import ./routing { Header }
import ./samples { advert_from }
import ./ticks { Tick }

const root = NodeId(0)
const me = NodeId(1)
const friend = NodeId(2)

// `asked_at` is when our lookup was made, if this is one or the answer to one.
data Flight { to: NodeId, message: Message, asked_at: Tick? }

type Pair {
  rng: random.Rng,
  now: Tick = 0,
  ours: Node = Node.new(me, 0),
  theirs: Node = Node.new(friend, 0),
  branches: Map<NodeId, Branch> = Map.of_pairs([(me, 1), (friend, 2)]),
  flights: Map<Int, List<Flight>> = Map(),
  // What our node should have: the tick from which it doubts its friend's address, and its queue.
  doubted_since: Tick? = none,
  queue: Deque<(PacketId, Tick)> = Deque(),
}

fn Pair.held(self) -> Card? { @ours.contacts.by_id.get(friend)?.card }

fn Pair.trusted(self) -> Address? {
  address = try @held()?.address
  if address.root == root and @doubted_since is none { address } else { none }
}

fn from_root(recipient: NodeId, destination: Address, body: Body) -> Message {
  sender = Card { id: root, address: Address { root }, since: 0 }
  :packet(Packet { header: Header { recipient, destination }, sender, body })
}

fn Pair.launch(edit self, to: NodeId, message: Message, asked_at: Tick? = none) {
  if @rng.chance(0.1) { return }

  delay = @rng.between(1, if @rng.chance(0.3) { 60 } else { 3 })
  @flights.get_or_insert(@now + delay, []).push(Flight { to, message, asked_at })
}

fn Pair.note_bounce(edit self, address: Address) {
  if @held()?.address == address and @doubted_since is none { @doubted_since = @now }
}

fn Pair.land(edit self, flight: Flight) {
  if flight.to == friend {
    @theirs.receive(root, flight.message, @now)
    @carry_theirs(flight.asked_at)
    return
  }

  before = @held()
  @ours.receive(root, flight.message, @now)
  is_fresh_answer =
    flight.asked_at is some(asked) and @doubted_since is some(began) and asked >= began
  if @held() != before or is_fresh_answer { @doubted_since = none }
  if flight.message is :packet(packet) and packet.body is :bounce(_, address) {
    @note_bounce(address)
  }

  @carry_ours()
}

fn Pair.carry_theirs(edit self, asked_at: Tick? = none) {
  for action in @theirs.take_actions() {
    if action is :transmit(_, message, _) { @launch(me, message, asked_at) }
  }
}

fn Pair.carry_ours(edit self) {
  for action in @ours.take_actions() {
    match action {
      :departed(id, _) => expect @trusted() is not none and @queue.pop_front()?.0 == id
      :gave_up(id) => expect @queue.pop_front() == (id, @now - 600)
      :dropped(_, header, _) => @note_bounce(header.destination)
      :transmit(_, :lookup(lookup), _) => @launch(friend, :lookup(lookup), @now)
      :transmit(_, :packet(sent), _) => if sent.body is :traffic(_, _) and @rng.chance(0.3) {
        @launch(me, from_root(me, sent.sender.address, :bounce(friend, sent.header.destination)))
      } else {
        @launch(friend, :packet(sent))
      }
      else => continue
    }
  }
}

// Someone else's packet for the friend comes to a dead end at our node.
fn Pair.expect_true_readdressing(edit self) {
  own = @ours.tree.position.address
  @ours.receive(root, from_root(friend, own.child(9), :traffic(PacketId(0), [])), @now)
  to: Address? = if @ours.take_actions()[0] is :readdressed(_, detour) {
    detour.card.address
  } else {
    none
  }

  expect to == if own.root == root and @trusted() != own { @trusted() } else { none }
}

fn Pair.advert(self) -> Message {
  offers = [(me, @branches[me]), (friend, @branches[friend])]
  :advert(Frozen.of(advert_from(Address { root }, offers, beat: @now, stamp: @now)))
}

fn Pair.step(edit self, is_busy: Bool) {
  if @rng.chance(0.003) { @theirs = Node.new(friend, @now) }
  if @rng.chance(0.02) {
    mover = if @rng.chance(0.5) { me } else { friend }
    @branches[mover] = 6 - @branches[me] - @branches[friend]  // The one of 1 to 3 that's free.
  }

  id = PacketId(@now + 1)
  if is_busy and @rng.chance(0.1) { @theirs.send(me, id, @now) }
  if is_busy and @rng.chance(0.2) {
    @ours.send(friend, id, @now)
    @queue.push_back((id, @now))
  }

  @ours.receive(root, @advert(), @now)
  @theirs.receive(root, @advert(), @now)
  arrivals = @flights.swap_remove(@now) else []
  for flight in arrivals { @land(flight) }
  @expect_true_readdressing()

  @ours.tick(@now)
  @carry_ours()
  @theirs.tick(@now)
  @carry_theirs()
  if @held() is none { @doubted_since = none }

  // A packet only waits while there's no address to trust, and never past its deadline.
  if @queue.first() is some((_, since)) { expect @trusted() is none and @now < since + 600 }
  @now += 1
}

test "an address is used, for sending and readdressing, just when it isn't in doubt" (seed: u64) {
  set_time_limit(120s)
  var pair = Pair { rng: random.new(seed) }
  for now in 0..1200 { pair.step(is_busy: now < 600) }
  expect pair.queue.is_empty()
}
