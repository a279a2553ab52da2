// Makes random scenarios: a storm of faults, then calm, and then two waves of packets between all
// pairs. Each comes with a model that knows only which links and nodes are up at each tick.
import random

const calm_from = 150
pub const settled_by = 550
pub const second_wave = 700
pub const end = 900

pub const unreachable = 1000

pub data Link { delay: Int, jitter: Int, loss: Int, retries: Int }

// How things stand at one tick, after that tick's events.
pub data Model {
  links: List<List<Link?>>,
  is_up: List<Bool>,
  // The nodes that crashed or started at this tick, or did both.
  wiped: Set<Int> = Set(),
}

pub fn Model.size(self) -> Int { @is_up.size }
pub fn Model.is_linked(self, a: Int, b: Int) -> Bool { @links[a][b] is not none }

pub fn Model.is_usable(self, a: Int, b: Int) -> Bool {
  @is_linked(a, b) and @is_up[a] and @is_up[b]
}

// Floyd and Warshall's algorithm.
pub fn all_hops(size: Int, is_edge: fn(Int, Int) -> Bool) -> List<List<Int>> {
  var hops = List.filled_by(size, a => {
    List.filled_by(size, b => if a == b { 0 } else if is_edge(a, b) { 1 } else { unreachable })
  })

  for via in 0..size {
    for a in 0..size {
      for b in 0..size { hops[a][b] = min(hops[a][b], hops[a][via] + hops[via][b]) }
    }
  }

  hops
}

pub data Sending { at: Int, from: Int, to: Int }

pub data Storm {
  text: Text,
  // How things stand at each tick of the storm, and once its faults are over.
  history: List<Model> = [],
  model: Model,
  // Each setting that each link has had, with its tick.
  settings: Map<(Int, Int), List<(Int, Link)>> = Map(),
  restarted: Set<Int> = Set(),
  sendings: List<Sending> = [],
}

pub fn Storm.at(self, tick: Int) -> read Model {
  if tick < @history.size { @history[tick] } else { @model }
}

// A link's settings at a tick, or its last ones if it's cut by then.
pub fn Storm.last_settings(self, tick: Int, a: Int, b: Int) -> Link? {
  changes = try @settings.get((min(a, b), max(a, b)))
  (try changes.last_where(((at, _)) => at <= tick)).1
}

fn Storm.set_link(edit self, now: Int, a: Int, b: Int, link: Link?) {
  @model.links[a][b] = link
  @model.links[b][a] = link
  if link is some(set) {
    @settings.get_or_insert((min(a, b), max(a, b)), []).push((now, set))
    @text.add("at {now} link n{a} n{b} delay {set.delay} jitter {set.jitter} loss {set.loss}")
    @text.add(if set.retries > 0 { " retries {set.retries}\n" } else { "\n" })
  } else {
    @text.add("at {now} cut n{a} n{b}\n")
  }
}

fn Storm.crash_or_start(edit self, now: Int, node: Int) {
  @text.add("at {now} {if @model.is_up[node] { "crash" } else { "start" }} n{node}\n")
  @model.is_up[node] = not @model.is_up[node]
  @model.wiped.add(node)
  @restarted.add(node)
}

fn Storm.send(edit self, now: Int, from: Int, to: Int, period: Int, count: Int) {
  @text.add("at {now} send n{from} n{to} every {period} until {now + period * (count - 1)}\n")
  for index in 0..count {
    @sendings.push(Sending { at: now + period * index, from, to })
  }
}

fn draw_retries(edit rng: random.Rng, has_retries: Bool) -> Int {
  if not has_retries { 0 } else if rng.chance(0.5) { rng.below(3) } else { rng.below(16) }
}

pub fn make_storm(seed: u64, has_retries: Bool = false, has_slow_links: Bool = false) -> Storm {
  var rng = random.new(seed)
  size = rng.between(2, 12)
  has_crashes = rng.chance(0.6)
  var storm = Storm {
    text: "seed {rng.below(1000)}\nend {end}\n",
    model: Model {
      links: List.filled(size, List<Link?>.filled(size, none)),
      is_up: List.filled(size, true),
    },
  }

  // This names the nodes in order, so that n3 has the id 3.
  for b in 1..size { storm.text.add("link n0 n{b}\ncut n0 n{b}\n") }

  for now in 0..calm_from {
    for _ in 0..if now == 0 { 2 * size } else { Int(rng.chance(0.4)) } {
      a = rng.below(size)
      b = (a + rng.between(1, size - 1)) % size
      choice = if now == 0 { 0 } else { rng.below(8) }
      is_linked = storm.model.is_linked(a, b)
      if choice == 0 or (choice <= 2 and not is_linked and rng.chance(0.3)) {
        loss = if rng.chance(0.3) { rng.between(1, 100) } else { 0 }
        jitter = if rng.chance(0.2) { rng.below(50) } else { 0 }
        retries = draw_retries(edit rng, has_retries)
        delay = rng.between(1, if has_slow_links and rng.chance(0.4) { 40 } else { 3 })
        storm.set_link(now, a, b, Link { delay, jitter, loss, retries })
      } else if choice <= 2 and is_linked {
        storm.set_link(now, a, b, none)
      } else if (choice == 3 and has_crashes) or not storm.model.is_up[a] {
        storm.crash_or_start(now, a)
        if rng.chance(0.2) { storm.crash_or_start(now, a) }
      } else {
        // A slow series outlasts the time that it takes for an address to pass to another node.
        storm.send(now, a, b, period: if rng.chance(0.3) { 30 } else { 7 }, count: 4)
      }
    }

    storm.history.push(storm.model)
    storm.model.wiped.clear()
  }

  for a in 0..size {
    for b in 0..size {
      if a < b and storm.model.is_linked(a, b) {
        storm.set_link(calm_from, a, b, Link {
          delay: rng.between(1, 3),
          jitter: rng.below(3),
          loss: 0,
          retries: draw_retries(edit rng, has_retries),
        })
      }

      if a != b {
        storm.send(settled_by, a, b, period: second_wave - settled_by, count: 2)
      }
    }
  }

  storm
}
