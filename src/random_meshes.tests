// Puts random meshes through a storm of faults, and checks them against a model that knows only
// which links and nodes are up. Everything goes through the scenario's text, as a user's would.
import random
import ./address { Address, NodeId, distance }
import ./contacts { PacketId }
import ./journeys { Journey, Outcome }
import ./node { Node }
import ./scenario { Scenario, Step }
import ./simulation { Entry, Simulation }
import ./storms { Storm, all_hops, end, make_storm, second_wave, settled_by, unreachable }

fn run_until(edit run: Simulation, tick: Int) -> List<Entry> {
  var entries = List<Entry>()
  while run.now < tick { entries.append(run.step()) }
  entries
}

fn node_at(run: Simulation, index: Int) -> read Node { run.nodes[index] else panic("it's up") }

fn tree_hops(run: Simulation) -> List<List<Int>> {
  parents = run.nodes.map(slot => slot?.tree.position.parent)
  all_hops(parents.size, (a, b) => parents[a] == NodeId(b) or parents[b] == NodeId(a))
}

// Each connected part is one tree under its first node, and addresses give distances in that tree.
fn expect_settled(run: Simulation, storm: Storm) {
  model = storm.model
  hops = all_hops(model.size(), (a, b) => model.is_usable(a, b))
  along_tree = tree_hops(run)
  for a in 0..model.size() {
    if not model.is_up[a] { continue }

    node = node_at(run, a)
    position = node.tree.position
    expect hops[a].find_where(count => count < unreachable) == Int(position.address.root)
    if position.parent is some(parent) { expect model.is_usable(a, Int(parent)) }

    for b in 0..model.size() {
      expect node.tree.neighbors.has(NodeId(b)) == model.is_usable(a, b)
      if hops[a][b] == unreachable { continue }

      other = node_at(run, b)
      theirs = other.tree.position.address
      if theirs.root != position.address.root { panic("n{a} and n{b} have different roots") }
      expect distance(position.address, theirs) == along_tree[a][b]

      // A correspondent has been told, unless it has since restarted and forgotten.
      if other.contacts.by_id.has(NodeId(a)) and not storm.restarted.has(a) {
        expect node.contacts.by_id.get(NodeId(b))?.card?.address == theirs
      }
    }
  }
}

// For each packet, the sum of the distances from the nodes that readdressed it to its new
// addresses.
fn detour_lengths(entries: [Entry]) -> Map<PacketId, Int> {
  var places = Map<NodeId, Address>(), lengths = Map<PacketId, Int>()
  for entry in entries {
    if entry is :moved(id, _, to) { places[id] = to }
    if entry is :changed(:start(id)) { places.swap_remove(id) }
    if entry is :readdressed(packet, detour) {
      own = places.get(detour.node) else Address { root: detour.node }
      lengths.get_or_insert(packet, 0) += distance(own, detour.card.address)
    }
  }

  lengths
}

// What has to hold of any packet, even in the storm.
fn expect_sound(journey: Journey, outcome: Outcome, detour_length: Int) {
  expect (outcome is :delivered) == (journey.route.last() == journey.to)
  if journey.departure is some(departure) {
    expect journey.hops() <= departure.tree_distance + detour_length
  } else {
    expect journey.route == [journey.from]
  }
}

test "after any storm, the mesh settles and every connected pair can talk" (seed: u64) {
  set_time_limit(120s)
  expect_recovery(make_storm(seed))
}

test "after a storm with retries, the mesh settles and every connected pair can talk" (seed: u64) {
  set_time_limit(120s)
  expect_recovery(make_storm(seed, has_retries: true))
}

test "after a storm with slow links, the mesh settles and connected pairs can talk" (seed: u64) {
  set_time_limit(120s)
  expect_recovery(make_storm(seed, has_slow_links: true))
}

test "a storm in which n4 restarts, and its answer to n5's late lookup is lost" {
  expect_recovery(make_storm(1845956345338013610))
}

fn expect_recovery(storm: Storm) {
  model = storm.model
  var run = Simulation.new(scenario.parse(storm.text))
  var entries = run_until(edit run, settled_by)
  expect_settled(run, storm)

  // The first wave may go to addresses from before a restart. Its bounces clear those.
  settled_at = entries.size
  entries.append(run_until(edit run, second_wave))
  earlier_packets = run.packet_count
  entries.append(run_until(edit run, end + 1))
  expect not entries[settled_at..].any(entry => entry is :moved(_, _, _))

  hops = all_hops(model.size(), (a, b) => model.is_usable(a, b))
  along_tree = tree_hops(run)
  detours = detour_lengths(entries)
  var finished = List<Int>()
  for entry in entries {
    :finished(journey, outcome) = entry else continue
    finished.push(Int(journey.id))
    expect_sound(journey, outcome, detours.get(journey.id) else 0)
    if Int(journey.id) <= earlier_packets { continue }

    (from, to) = (Int(journey.from), Int(journey.to))
    expect (outcome is :delivered) == (hops[from][to] < unreachable)
    if outcome is :delivered {
      expect journey.departure?.shortest == hops[from][to]
      expect journey.departure?.tree_distance == along_tree[from][to]
      for at in 0..journey.hops() {
        expect model.is_usable(Int(journey.route[at]), Int(journey.route[at + 1]))
      }
    }
  }

  expect finished.sorted() == List.filled_by(storm.sendings.size, index => index + 1)
}

// After the storm's end, nodes keep restarting. The root does so most, which moves all the others.
fn with_restarts(storm: Storm, until: Size, seed: u64) -> Scenario {
  var plan = scenario.parse(storm.text), rng = random.new(seed)
  plan.end = until
  for at in end..until {
    index = if rng.chance(0.5) { 0 } else { rng.below(storm.model.size()) }
    if storm.model.is_up[index] and rng.chance(0.01) {
      plan.steps.push(Step { line: 0, at, event: :change(:crash(NodeId(index))) })
      plan.steps.push(Step { line: 0, at, event: :change(:start(NodeId(index))) })
    }
  }

  plan
}

test "however often nodes move, they forget each other once traffic stops" (seed: u64) {
  set_time_limit(120s)
  expect_all_forgotten(make_storm(seed), seed)
}

test "once traffic stops, nodes forget each other and all that they kept for retries" (seed: u64) {
  set_time_limit(120s)
  expect_all_forgotten(make_storm(seed, has_retries: true), seed)
}

fn expect_all_forgotten(storm: Storm, seed: u64) {
  // A packet waits and travels, its sender is remembered, and then so is the last notice's sender.
  (patience, longest_trip) = (600, 60)
  quiet_from = second_wave + 3 * patience + 2 * longest_trip
  var run = Simulation.new(with_restarts(storm, quiet_from + 100, seed))
  _ = run_until(edit run, quiet_from)
  load = run.load
  while not run.is_over() {
    expect run.nodes.filter_map(slot => slot?.contacts.by_id.size).sum() == 0
    _ = run.step()
  }

  expect run.load.lookups == load.lookups
    and run.load.notices_and_answers == load.notices_and_answers
  for slot in run.nodes {
    if slot is some(node) { expect node.retries.is_empty() and node.receipts.is_empty() }
  }
}
