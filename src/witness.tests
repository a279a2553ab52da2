// Watches a storm tick by tick, and checks each entry that the simulator records against the
// storm's model and the nodes' own state. It uses none of the program's rules or searches.
import ./address { Address, NodeId }
import ./contacts { Card, PacketId }
import ./detours { Detour }
import ./journeys { Journey, Outcome }
import ./ledger { Ledger }
import ./node { Node }
import ./runs { Sighting }
import ./scenario
import ./simulation { Entry, Simulation }
import ./storms { Storm, all_hops, end, make_storm, unreachable }

const patience = 600

// A readdressing, with its node's own address and the ones that it had learned by that moment.
data Turn { at: Int, detour: Detour, own: Address, known: Map<NodeId, Address> }

pub type Witness {
  pub readonly storm: Storm,
  pub readonly run: Simulation,
  pub readonly log: List<Sighting> = [],
  pub readonly ledger: Ledger = Ledger.new(),
  // Each node's address while this tick's messages arrive, and then after its timers have run.
  before: List<Address?> = [],
  after: List<Address?>,
  // Each address that each node has taken, with the tick, in order.
  careers: List<List<(Int, Address)>>,
  // For each node, how far it has followed the career of each correspondent that it remembers.
  heard: List<Map<NodeId, Int>>,
  sent_at: Map<PacketId, Int> = Map(),
  queued: Set<PacketId> = Set(),
  // When each packet left its sender's queue, and the addresses that each node knew at those ticks.
  left_at: Map<PacketId, Int> = Map(),
  views: Map<Int, List<Map<NodeId, Address>>> = Map(),
  turns: Map<PacketId, List<Turn>> = Map(),
}

// Runs a storm to its end. Everything in the log that's returned has been checked.
pub fn watch(storm: Storm) -> Witness {
  size = storm.model.size()
  var witness = Witness {
    storm,
    run: Simulation.new(scenario.parse(storm.text)),
    after: List<Address?>.filled_by(size, id => Address { root: NodeId(id) }),
    careers: List<List<(Int, Address)>>.filled_by(size, id => [(0, Address { root: NodeId(id) })]),
    heard: List.filled(size, Map<NodeId, Int>()),
  }

  for now in 0..=end { witness.step(now) }

  expect witness.run.is_over()
  witness.expect_each_packet_once()
  witness.expect_orderly_queues()
  witness
}

fn Witness.step(edit self, now: Int) {
  @before = @after
  for id in @storm.at(now).wiped.keys() {
    @before[id] = if @storm.at(now).is_up[id] { Address { root: NodeId(id) } } else { none }
    if @before[id] is some(address) { @careers[id].push((now, address)) }
    @heard[id].clear()
  }

  entries = @run.step()
  @after = @run.nodes.map(slot => slot?.tree.position.address)
  @note_queues(now)
  @ledger.step(@storm, @run.nodes, now)
  expect entries.filter(entry => entry is :moved(_, _, _)) == @note_moves(now)

  for entry in entries {
    if entry is :finished(journey, outcome) {
      @expect_true_outcome(journey, outcome, now)
      @expect_true_lengths(journey)
      @expect_true_turns(journey)
    }

    if entry is :learned(id, card) { @expect_news(id, card) }
    if entry is :readdressed(packet, detour) { @note_turn(packet, detour, now) }
    @log.push(Sighting { at: now, entry })
  }

  for id, slot in @run.nodes {
    if slot is some(node) {
      // The claims on owed notices leave out a node that's its own correspondent.
      expect not node.contacts.by_id.has(NodeId(id))
      @heard[id].retain((other, _) => node.contacts.by_id.has(other))
    }
  }
}

// Returns the moves that the simulator has to report.
fn Witness.note_moves(edit self, now: Int) -> List<Entry> {
  var moves = List<Entry>()
  for id in 0..@after.size {
    expect (@after[id] is not none) == @storm.at(now).is_up[id]
    if @before[id] is some(from) and @after[id] is some(to) and from != to {
      moves.push(:moved(NodeId(id), from, to))
      @careers[id].push((now, to))
    }
  }

  moves
}

fn Witness.note_queues(edit self, now: Int) {
  for number in @sent_at.size + 1..=@run.packet_count {
    @sent_at[PacketId(number)] = now
    @queued.add(PacketId(number))
  }

  var still_queued = Set<PacketId>()
  for slot in @run.nodes {
    some(node) = slot else continue
    for _, contact in node.contacts.by_id { still_queued.extend(contact.queued_packets()) }
  }

  gone = @queued.difference(still_queued)
  for id in gone { @left_at[id] = now }
  if not gone.is_empty() {
    @views[now] = @run.nodes.map(slot => addresses_known_to(slot))
  }

  expect still_queued.all(id => now < @sent_at[id] + patience)
  @queued = still_queued
}

fn addresses_known_to(slot: Node?) -> Map<NodeId, Address> {
  some(node) = slot else return Map()
  var known = Map<NodeId, Address>()
  known[node.tree.id] = node.tree.position.address
  for id, contact in node.contacts.by_id {
    if contact.card is some(card) { known[id] = card.address }
  }

  known
}

// A node only learns an address that the other really took, and later than the last that it
// learned.
fn Witness.expect_news(edit self, id: NodeId, card: Card) {
  index = @careers[Int(card.id)].find((card.since, card.address)) else panic("it never held that")
  if @heard[Int(id)].get(card.id) is some(earlier) { expect index > earlier }
  @heard[Int(id)][card.id] = index
}

fn Witness.note_turn(edit self, packet: PacketId, detour: Detour, now: Int) {
  own = @before[Int(detour.node)] else panic("it's down")
  pairs = @heard[Int(detour.node)].map((other, index) => (other, @careers[Int(other)][index].1))
  @turns.get_or_insert(packet, []).push(Turn { at: now, detour, own, known: Map.of_pairs(pairs) })
}

// A packet is readdressed where it is, from the address that it has, to the one that was last
// learned there for its own recipient.
fn Witness.expect_true_turns(self, journey: Journey) {
  turns = @turns.get(journey.id) else return
  var address = @senders_view(journey)[journey.to]
  for turn in turns {
    to = turn.detour.card.address
    expect turn.detour.from == address and to != address and to.root == turn.own.root
    expect turn.known.get(journey.to) == to
    expect @could_be_at(journey, turn.detour.node, turn.at)
    address = to
  }
}

fn Witness.could_be_at(self, journey: Journey, node: NodeId, now: Int) -> Bool {
  var so_far = Journey { ..journey, route: [] }
  for stop in journey.route {
    so_far.route.push(stop)
    if stop == node and @arrival_ticks(so_far).has(now) { return true }
  }

  false
}

fn Witness.expect_true_outcome(self, journey: Journey, outcome: Outcome, now: Int) {
  model = @storm.at(now)
  here = Int(journey.route[journey.route.size - 1])
  expect journey.route[0] == journey.from
  match outcome {
    :delivered => expect here == Int(journey.to) and @arrival_ticks(journey).has(now)
    :dropped(reason, destination) => {
      // A sender may refuse its own packet, and sends after it has moved.
      held =
        (if journey.route.size == 1 { @after[here] } else { @before[here] }) else panic("it's down")
      expect here != Int(journey.to) and @arrival_ticks(journey).has(now)
      expect (reason is :stale) == (held == destination)
      expect (reason is :other_root) == (held.root != destination.root)
      readdressed_to = @turns.get(journey.id)?.last()?.detour.card.address
      expect destination == (readdressed_to else @senders_view(journey)[journey.to])
    }
    :lost(:noise, next) => expect model.links[here][Int(next)] is some(link) and link.loss > 0
    :lost(:no_link, next) => expect not model.is_linked(here, Int(next))
    :lost(:receiver_down, next) => expect not model.is_up[Int(next)]
    :lost_after(tries, next) => @expect_true_loss(journey, tries, next, now)
    :sender_down =>
      expect journey.departure is none and (model.wiped.has(here) or not model.is_up[here])
    :no_address => expect journey.departure is none and now == @sent_at[journey.id] + patience
    :unfinished => expect now == end and (journey.departure is none) == @queued.has(journey.id)
  }

  // A packet isn't left unfinished once it's lost.
  if outcome is :unfinished and @ledger.hops_of(journey.id).last() is some(hop) {
    expect hop.acted_at is not none or hop.released_at is none
  }
}

// No copy was acted on, and the packet has just been let go, or else its last copy has just landed.
fn Witness.expect_true_loss(self, journey: Journey, tries: Int, next: NodeId, now: Int) {
  hops = @ledger.hops_of(journey.id)
  hop = hops.last() else panic("it was never held")
  expect journey.route.last() == NodeId(hop.from) and hop.to == Int(next)
  expect @arrival_ticks(journey).has(hop.tried_at[0])
  expect hop.acted_at is none and hop.tried_at.size == tries
  expect hop.released_at is some(released) and (now == released or hop.could_arrive(@storm, now))
}

fn Witness.senders_view(self, journey: Journey) -> read Map<NodeId, Address> {
  @views[@left_at[journey.id]][Int(journey.from)]
}

// The ticks at which a packet could have reached the end of its route, by the links of the time.
fn Witness.arrival_ticks(self, journey: Journey) -> Set<Int> {
  var ticks = Set.of([@left_at[journey.id]])
  for hop in 1..journey.route.size {
    (from, to) = (Int(journey.route[hop - 1]), Int(journey.route[hop]))
    for start in replace(edit ticks, Set()) {
      if @storm.last_settings(start, from, to) is some(last) and last.retries > 0 {
        for held in @ledger.hops_of(journey.id) {
          is_this_hop = (held.from, held.to, held.tried_at[0]) == (from, to, start)
          if is_this_hop and held.acted_at is some(tick) { ticks.add(tick) }
        }

        continue
      }

      link = @storm.at(start).links[from][to] else continue
      for tick in start + link.delay..=start + link.delay + link.jitter {
        if @storm.at(tick).is_linked(from, to) and @storm.at(tick).is_up[to] { ticks.add(tick) }
      }
    }
  }

  ticks
}

// Both lengths are as of the tick on which the packet left, whatever has changed since.
fn Witness.expect_true_lengths(self, journey: Journey) {
  departure = journey.departure else return
  model = @storm.at(@left_at[journey.id])
  hops = all_hops(model.size(), (a, b) => model.is_usable(a, b))[Int(journey.from)][Int(journey.to)]
  expect (departure.shortest else unreachable) == hops

  view = @senders_view(journey)
  expect departure.tree_distance == links_between(view[journey.from], view[journey.to])
}

// Climbs from the deeper end until the two meet.
fn links_between(take a: Address, take b: Address) -> Int {
  expect a.root == b.root
  var count = 0
  while a.path != b.path {
    _ = if a.path.size > b.path.size { a.path.pop() } else { b.path.pop() }
    count += 1
  }

  count
}

// The packets with an outcome are just those of the scenario, each with its own tick and ends.
fn Witness.expect_each_packet_once(self) {
  var seen = List<(Int, Int, Int)>()
  for sighting in @log {
    :finished(journey, _) = sighting.entry else continue
    seen.push((@sent_at[journey.id], Int(journey.from), Int(journey.to)))
  }

  expect seen.sorted() == @storm.sendings.map(sent => (sent.at, sent.from, sent.to)).sorted()
}

// Packets for one recipient leave in order. Once their sender has itself dropped one, it knows that
// the address is dead, so no other leaves on that tick.
fn Witness.expect_orderly_queues(self) {
  var departed = List<(Journey, Outcome)>()
  for sighting in @log {
    :finished(journey, outcome) = sighting.entry else continue
    if journey.departure is not none { departed.push((journey, outcome)) }
  }

  var free_from = Map<(NodeId, NodeId), Int>()
  for (journey, outcome) in departed.sorted_by(pair => pair.0.id) {
    ends = (journey.from, journey.to)
    left_at = @left_at[journey.id]
    expect left_at >= (free_from.get(ends) else 0)
    free_from[ends] = left_at + Int(outcome is :dropped(_, _) and journey.hops() == 0)
  }
}

test "all that's recorded during a storm is true, and no move is left out" (seed: u64) {
  set_time_limit(120s)
  _ = watch(make_storm(seed))
}

test "all that's recorded in a storm with retries is true, and no node acts twice" (seed: u64) {
  set_time_limit(120s)
  _ = watch(make_storm(seed, has_retries: true))
}

// A check on refusals would pass if no storm had any.
test "the first hundred storms have each of the rare cases" {
  set_time_limit(120s)
  var cases = Set<Text>()
  for seed in 0..100 {
    for sighting in watch(make_storm(u64(seed))).log {
      :finished(journey, outcome) = sighting.entry else continue
      if journey.was_readdressed {
        if outcome is :delivered { cases.add("readdressed and delivered") }
        if outcome is :dropped(_, _) { cases.add("readdressed and dropped") }
      }

      shortest = journey.departure?.shortest
      match outcome {
        :dropped(:stale, _) if journey.route.size == 1 => cases.add("refused by its sender")
        :dropped(:stale, _) => cases.add("refused by another")
        :dropped(:other_root, _) => cases.add("met another root")
        :delivered if shortest is none => cases.add("had no path")
        :delivered if shortest is some(hops) and journey.hops() < hops =>
          cases.add("beat the shortest")
        else => continue
      }
    }
  }

  expect cases.keys().sorted() == [
    "beat the shortest",
    "had no path",
    "met another root",
    "readdressed and delivered",
    "readdressed and dropped",
    "refused by another",
    "refused by its sender",
  ]
}

test "the first hundred storms with retries have each of their rare cases" {
  set_time_limit(120s)
  var cases = Set<Text>()
  for seed in 0..100 {
    seen = watch(make_storm(u64(seed), has_retries: true))
    for _, record in seen.ledger.records {
      acted_at = record.acted_at else continue
      last_try = record.tried_at[record.tried_at.size - 1]
      if record.tried_at.get(1) is some(second) and second < acted_at {
        cases.add("saved by a repeat")
      }

      if record.released_at is some(tick) and tick < acted_at { cases.add("outlived its sender") }
      for tick in acted_at + 1..=last_try {
        if seen.storm.at(tick).wiped.has(record.to) and seen.storm.at(last_try).is_up[record.to] {
          cases.add("repeated to a node that had acted and restarted")
        }
      }
    }

    for sighting in seen.log {
      :finished(journey, :lost_after(_, _)) = sighting.entry else continue
      is_late = seen.ledger.hops_of(journey.id).last()?.released_at != sighting.at
      cases.add(if is_late { "lost after its sender crashed" } else { "lost when let go" })
    }
  }

  expect cases.keys().sorted() == [
    "lost after its sender crashed",
    "lost when let go",
    "outlived its sender",
    "repeated to a node that had acted and restarted",
    "saved by a repeat",
  ]
}
