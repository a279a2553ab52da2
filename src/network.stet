// The simulated links between nodes, which delay, reorder and lose messages, but never copy or
// change them.
import graph { Graph }
import random
import ./address { NodeId }
import ./scenario { Quality }
import ./ticks { Tick }

pub type Loss = noise | no_link | receiver_down

pub data Transit<M> { from: NodeId, to: NodeId, message: M }

pub type Network<M> {
  links: List<Map<NodeId, Quality>>,
  is_up: List<Bool>,
  by_arrival: Map<Int, List<Transit<M>>> = Map(),
  rng: random.Rng,
  // The links between nodes that are up. This is built when it's needed, and cleared by a change.
  usable: Graph? = none,
}
  // The shortest path is never looked for among links that have since changed.
  claim if @usable is some(kept) { identical(kept, usable_links(@links, @is_up)) }

pub fn Network.new(node_count: Size, seed: Int) -> Network<M> {
  Network {
    links: List.filled(node_count, Map<NodeId, Quality>()),
    is_up: List.filled(node_count, true),
    rng: random.new(seed),
  }
}

// Adds a link, or changes its quality.
pub fn Network.link(edit self, a: NodeId, b: NodeId, quality: Quality) {
  @links[Int(a)][b] = quality
  @links[Int(b)][a] = quality
  @usable = none
}

pub fn Network.cut(edit self, a: NodeId, b: NodeId) {
  _ = @links[Int(a)].swap_remove(b)
  _ = @links[Int(b)].swap_remove(a)
  @usable = none
}

pub fn Network.set_up(edit self, id: NodeId, is_up: Bool) {
  @is_up[Int(id)] = is_up
  @usable = none
}

pub fn Network.linked_to(self, id: NodeId) -> List<NodeId> { @links[Int(id)].keys() }

pub fn Network.quality(self, a: NodeId, b: NodeId) -> Quality { @links[Int(a)][b] }

// Puts a message on a link, or returns why it was lost.
pub inline fn Network.transmit(edit self, take transit: Transit<M>, now: Tick) -> Loss? {
  quality = @links[Int(transit.from)].get(transit.to) else return :no_link
  if quality.loss > 0 and @rng.below(100) < quality.loss { return :noise }

  link = quality.settings
  jitter = if link.jitter > 0 { @rng.between(0, link.jitter) } else { 0 }
  @by_arrival.get_or_insert(now + link.delay + jitter, []).push(transit)
  none
}

// The messages that reach the ends of their links at this tick. Ask `obstacle` about each.
pub fn Network.take_arrivals(edit self, now: Tick) -> List<Transit<M>> {
  @by_arrival.swap_remove(now) else []
}

// Why a message that's arriving now is lost, if it is.
pub fn Network.obstacle(self, from: NodeId, to: NodeId) -> Loss? {
  if not @links[Int(from)].has(to) { return :no_link }
  if not @is_up[Int(to)] { return :receiver_down }
  none
}

// The fewest hops in which a packet could now go between two nodes.
pub fn Network.shortest_hops(edit self, from: NodeId, to: NodeId) -> Size? {
  if @usable is none { @usable = usable_links(@links, @is_up) }

  links: read Graph = @usable else panic("the graph has just been built")
  path = try links.shortest_path(Int(from), node => node == Int(to))
  path.size - 1
}

fn usable_links(links: [Map<NodeId, Quality>], is_up: [Bool]) -> Graph {
  Graph.filled_by(links.size, (edit usable, node) => {
    for other, _ in links[node] {
      if is_up[node] and is_up[Int(other)] { usable.add(Int(other)) }
    }
  })
}
