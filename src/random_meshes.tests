// Puts random meshes through a storm of faults, and checks them against a model that knows only
// which links and nodes are up. Everything goes through the scenario's text, as a user's would.
import random
import ./address { NodeId, distance }
import ./node { Node }
import ./scenario
import ./simulation { Entry, Journey, Outcome, Simulation }

const calm_from = 150
const settled_by = 550
const second_wave = 700
const end = 900

const unreachable = 1000

type Model { is_linked: List<List<Bool>>, is_up: List<Bool> }

fn Model.size(self) -> Int { @is_up.size }
fn Model.is_usable(self, a: Int, b: Int) -> Bool { @is_linked[a][b] and @is_up[a] and @is_up[b] }

fn Model.set_link(edit self, a: Int, b: Int, is_linked: Bool) {
  @is_linked[a][b] = is_linked
  @is_linked[b][a] = is_linked
}

// Floyd and Warshall's algorithm.
fn all_hops(size: Int, is_edge: fn(Int, Int) -> Bool) -> List<List<Int>> {
  var hops = List.filled_by(size, a => {
    List.filled_by(size, b => if a == b { 0 } else if is_edge(a, b) { 1 } else { unreachable })
  })

  for via in 0..size {
    for a in 0..size {
      for b in 0..size { hops[a][b] = min(hops[a][b], hops[a][via] + hops[via][b]) }
    }
  }

  hops
}

// A scenario, and how things stand once its faults are over.
data Storm { text: Text, model: Model, restarted: Set<Int>, packet_count: Int }

fn make_storm(seed: u64) -> Storm {
  var rng = random.new(seed)
  size = rng.between(2, 12)
  has_crashes = rng.chance(0.6)
  var model = Model {
    is_linked: List.filled(size, List.filled(size, false)),
    is_up: List.filled(size, true),
  }

  var text = "seed {rng.below(1000)}\nend {end}\n", restarted = Set<Int>(), packet_count = 0

  // This names the nodes in order, so that n3 has the id 3.
  for b in 1..size { text.add("link n0 n{b}\ncut n0 n{b}\n") }

  for now in 0..calm_from {
    for _ in 0..if now == 0 { 2 * size } else { Int(rng.chance(0.4)) } {
      a = rng.below(size)
      b = (a + rng.between(1, size - 1)) % size
      choice = if now == 0 { 0 } else { rng.below(8) }
      if choice == 0 or (choice <= 2 and not model.is_linked[a][b] and rng.chance(0.3)) {
        loss = if rng.chance(0.3) { rng.between(1, 100) } else { 0 }
        jitter = if rng.chance(0.2) { rng.below(50) } else { 0 }
        text.add("at {now} link n{a} n{b} delay {rng.between(1, 3)} jitter {jitter} loss {loss}\n")
        model.set_link(a, b, true)
      } else if choice <= 2 and model.is_linked[a][b] {
        text.add("at {now} cut n{a} n{b}\n")
        model.set_link(a, b, false)
      } else if (choice == 3 and has_crashes) or not model.is_up[a] {
        text.add("at {now} {if model.is_up[a] { "crash" } else { "start" }} n{a}\n")
        model.is_up[a] = not model.is_up[a]
        restarted.add(a)
      } else {
        text.add("at {now} send n{a} n{b} every 7 until {now + 21}\n")
        packet_count += 4
      }
    }
  }

  for a in 0..size {
    for b in 0..size {
      if a < b and model.is_linked[a][b] {
        text.add("at {calm_from} link n{a} n{b} delay {rng.between(1, 3)} jitter {rng.below(3)}\n")
      }

      if a != b {
        text.add(
          "at {settled_by} send n{a} n{b} every {second_wave - settled_by} until {end - 100}\n"
        )
        packet_count += 2
      }
    }
  }

  Storm { text, model, restarted, packet_count }
}

fn run_until(edit run: Simulation, tick: Int) -> List<Entry> {
  var entries = List<Entry>()
  while run.now < tick { entries.append(run.step()) }
  entries
}

fn node_at(run: Simulation, index: Int) -> read Node { run.nodes[index] else panic("it's up") }

fn tree_hops(run: Simulation) -> List<List<Int>> {
  parents = run.nodes.map(slot => slot?.tree.position.parent)
  all_hops(parents.size, (a, b) => parents[a] == NodeId(b) or parents[b] == NodeId(a))
}

// Each connected part is one tree under its first node, and addresses give distances in that tree.
fn expect_settled(run: Simulation, storm: Storm) {
  model = storm.model
  hops = all_hops(model.size(), (a, b) => model.is_usable(a, b))
  along_tree = tree_hops(run)
  for a in 0..model.size() {
    if not model.is_up[a] { continue }

    node = node_at(run, a)
    position = node.tree.position
    expect hops[a].find_where(count => count < unreachable) == Int(position.address.root)
    if position.parent is some(parent) { expect model.is_usable(a, Int(parent)) }

    for b in 0..model.size() {
      expect node.tree.neighbors.has(NodeId(b)) == model.is_usable(a, b)
      if hops[a][b] == unreachable { continue }

      other = node_at(run, b)
      theirs = other.tree.position.address
      if theirs.root != position.address.root { panic("n{a} and n{b} have different roots") }
      expect distance(position.address, theirs) == along_tree[a][b]

      // A correspondent has been told, unless it has since restarted and forgotten.
      if other.contacts.by_id.has(NodeId(a)) and not storm.restarted.has(a) {
        expect node.contacts.by_id.get(NodeId(b))?.card?.address == theirs
      }
    }
  }
}

// What has to hold of any packet, even in the storm.
fn expect_sound(journey: Journey, outcome: Outcome) {
  expect (outcome is :delivered) == (journey.route.last() == journey.to)
  if journey.departure is some(departure) {
    expect journey.hops() <= departure.tree_distance
  } else {
    expect journey.route == [journey.from]
  }
}

test "after any storm, the mesh settles and every connected pair can talk" (seed: u64) {
  set_time_limit(120s)
  storm = make_storm(seed)
  model = storm.model
  var run = Simulation.new(scenario.parse(storm.text))
  var entries = run_until(edit run, settled_by)
  expect_settled(run, storm)

  // The first wave may go to addresses from before a restart. Its bounces clear those.
  settled_at = entries.size
  entries.append(run_until(edit run, second_wave))
  earlier_packets = run.packet_count
  entries.append(run_until(edit run, end + 1))
  expect not entries[settled_at..].any(entry => entry is :moved(_, _, _))

  hops = all_hops(model.size(), (a, b) => model.is_usable(a, b))
  along_tree = tree_hops(run)
  var finished = List<Int>()
  for entry in entries {
    :finished(journey, outcome) = entry else continue
    finished.push(Int(journey.id))
    expect_sound(journey, outcome)
    if Int(journey.id) <= earlier_packets { continue }

    (from, to) = (Int(journey.from), Int(journey.to))
    expect (outcome is :delivered) == (hops[from][to] < unreachable)
    if outcome is :delivered {
      expect journey.departure?.shortest == hops[from][to]
      expect journey.departure?.tree_distance == along_tree[from][to]
      for at in 0..journey.hops() {
        expect model.is_usable(Int(journey.route[at]), Int(journey.route[at + 1]))
      }
    }
  }

  expect finished.sorted() == List.filled_by(storm.packet_count, index => index + 1)
}
