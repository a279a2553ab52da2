// Puts a simulation into words: a line for each entry, the nodes at the end, and the totals.
import unicode
import ./address { Address, NodeId }
import ./journeys { Journey, Outcome }
import ./load { RetryLoad }
import ./node { Node }
import ./scenario { Change, Quality }
import ./simulation { Entry, Simulation }
import ./ticks { Tick }

table Tally  | label: Str {
  delivered  | "delivered"
  refused    | "refused as stale"
  unroutable | "dropped with no route"
  lost       | "lost to faults"
  no_address | "given up with no address"
  unfinished | "unfinished at the end"
}

table tally_of(outcome: Outcome) -> Tally {
  :delivered                                       => :delivered
  :dropped(:stale, _)                              => :refused
  :dropped(_, _)                                   => :unroutable
  :lost(_, _) or :lost_after(_, _) or :sender_down => :lost
  :no_address                                      => :no_address
  :unfinished                                      => :unfinished
}

// Sums over the delivered packets that had a path when they left.
data Paths {
  count: Int = 0,
  shortest_count: Int = 0,
  hops: Int = 0,
  shortest_hops: Int = 0,
  tree_hops: Int = 0,
  worst_stretch: F64 = 0.0,
}

pub type Report {
  names: List<Text>,
  moves: Int = 0,
  tallies: Map<Tally, Int> = Map(),
  readdressed: Int = 0,
  paths: Paths = Paths {},
}

pub fn Report.new(take names: List<Text>) -> Report { Report { names } }

pub fn Report.count(edit self, entry: Entry) {
  match entry {
    :moved(_, _, _) => @moves += 1
    :finished(journey, outcome) => {
      @tallies.increment(tally_of(outcome))
      if journey.was_readdressed { @readdressed += 1 }
      if outcome is :delivered { @paths.add(journey) }
    }
    :changed(_) | :learned(_, _) | :readdressed(_, _) => {}
  }
}

fn Paths.add(edit self, journey: Journey) {
  departure = journey.departure else panic("a delivered packet has departed")
  shortest = departure.shortest else return
  @count += 1
  if journey.hops() <= shortest { @shortest_count += 1 }
  @hops += journey.hops()
  @shortest_hops += shortest
  @tree_hops += departure.tree_distance
  @worst_stretch = max(@worst_stretch, F64(journey.hops()) / F64(shortest))
}

fn Report.name(self, id: NodeId) -> Str { @names[Int(id)] }

fn Report.address(self, address: Address) -> Text {
  var text = "{@name(address.root)}"
  for branch in address.path { text.add(".{branch}") }
  text
}

// Links and cuts at tick 0 only lay out the first mesh, so they get no lines.
pub fn Report.line(self, now: Tick, entry: Entry) -> Text? {
  text = match entry {
    :changed(:link(_, _, _) | :cut(_, _)) if now == 0 => return none
    :changed(change) => "* {@change(change)}"
    :moved(id, from, to) => "{@name(id)} moves from {@address(from)} to {@address(to)}"
    :learned(id, card) => "{@name(id)} learns that {@name(card.id)} is at {@address(card.address)}"
    :readdressed(packet, detour) => {
      "{@name(detour.node)} readdresses packet {Int(packet)} "
        + "from {@address(detour.from)} to {@address(detour.card.address)}"
    }
    :finished(journey, outcome) => {
      "packet {Int(journey.id)} from {@name(journey.from)} to {@name(journey.to)} "
        + @outcome(journey, outcome)
    }
  }

  "{"{now}".pad_start(5)}  {text}\n"
}

fn Report.change(self, change: Change) -> Text {
  match change {
    :link(a, b, quality) => "{@name(a)} is linked to {@name(b)}{quality_text(quality)}"
    :cut(a, b) => "the link between {@name(a)} and {@name(b)} is cut"
    :crash(id) => "{@name(id)} crashes"
    :start(id) => "{@name(id)} starts again, as its own root"
  }
}

fn quality_text(quality: Quality) -> Text {
  if quality == Quality {} { return "" }

  link = quality.settings
  retries = if link.retries > 0 { ", retries {link.retries}" } else { "" }
  " (delay {link.delay}, jitter {link.jitter}, loss {quality.loss}%{retries})"
}

fn Report.outcome(self, journey: Journey, outcome: Outcome) -> Text {
  here = @name(journey.route[journey.hops()])
  match outcome {
    :delivered => @delivery(journey)
    :dropped(:stale, to) => "is refused by {here}, which now holds {@address(to)}"
    :dropped(:dead_end, to) => "is dropped by {here}: no neighbor is nearer {@address(to)}"
    :dropped(:other_root, to) => "is dropped by {here}, whose root isn't {@name(to.root)}"
    :lost(:noise, next) => "is lost between {here} and {@name(next)}"
    :lost(:no_link, next) => "is lost: the link between {here} and {@name(next)} is cut"
    :lost(:receiver_down, next) => "is lost: {@name(next)} is down"
    :lost_after(tries, next) => {
      "is lost between {here} and {@name(next)} after {tries.with_noun("try", "tries")}"
    }
    :sender_down => "is lost: {here} is down"
    :no_address => "is given up: no address was found"
    :unfinished if journey.departure is none => "is still waiting for an address"
    :unfinished => "is still on its way, and has left {here}"
  }
}

fn Report.delivery(self, journey: Journey) -> Text {
  departure = journey.departure else panic("a delivered packet has departed")
  shortest = if departure.shortest is some(hops) { "{hops}" } else { "none" }
  route = journey.route.map(id => @name(id)).join(" ")
  lengths = "shortest {shortest}, tree {departure.tree_distance}"
  "arrives in {journey.hops().with_noun("hop", "hops")} ({lengths}): {route}"
}

pub fn Report.node_table(self, nodes: [Node?]) -> Text {
  var rows: List<List<Text>> = [["node", "address", "parent", "neighbors", "correspondents"]]
  for index, slot in nodes {
    name = @names[index]
    if slot is some(node) {
      position = node.tree.position
      parent = if position.parent is some(id) { @name(id) } else { "-" }
      rows.push([
        name,
        @address(position.address),
        parent,
        "{node.tree.neighbors.size}",
        "{node.contacts.by_id.size}",
      ])
    } else {
      rows.push([name, "(down)"])
    }
  }

  unicode.format_table(rows, [:left, :left, :left, :right, :right])
}

pub fn Report.totals(self, finished: Simulation) -> Text {
  var text = "Address changes: {@moves}\nPackets: {finished.packet_count}\n"
  for tally in Tally.all { text.add("  {tally.label}: {@tallies.get(tally) else 0}\n") }

  if @readdressed > 0 { text.add("Readdressed packets: {@readdressed}\n") }
  text.add(@paths.text())
  text.add(table_sizes(finished.nodes))
  load = finished.load
  text.add("Messages: {load.adverts} adverts, {load.lookups} lookups, ")
  text.add("{load.notices_and_answers} notices and answers, {load.traffic} traffic\n")
  if finished.has_retries { text.add(@retry_totals(finished.retry_load)) }
  text
}

fn Report.retry_totals(self, load: RetryLoad) -> Text {
  links = load.repeats.entry_list()
  busiest = match links.min_by(link => (-link.value, link.key)) {
    some(link) => "{@name(link.key.0)} {@name(link.key.1)} ({link.value})"
    none => "none"
  }

  """
    Repeats: {links.sum(link => link.value)}
      acknowledgments: {load.acknowledgments}
      discarded: {load.discarded}
      abandoned: {load.abandoned}
      most held: {load.most_held}
      most repeats: {busiest}

    """
}

fn Paths.text(self) -> Text {
  if @count == 0 { return "Paths: none to compare\n" }

  stretch = F64(@hops) / F64(@shortest_hops)
  """
    Paths: {@shortest_count} of {@count} were the shortest possible
      hops: {@hops} taken, {@shortest_hops} at best, {@tree_hops} by the tree alone
      stretch: {stretch.to_fixed(2)} overall, {@worst_stretch.to_fixed(2)} at worst

    """
}

fn table_sizes(nodes: [Node?]) -> Text {
  var roots = 0, neighbors = 0, correspondents = 0, depth = 0
  for slot in nodes {
    node: read Node = slot else continue
    if node.tree.position.parent is none { roots += 1 }
    neighbors = max(neighbors, node.tree.neighbors.size)
    correspondents = max(correspondents, node.contacts.by_id.size)
    depth = max(depth, node.tree.position.address.depth())
  }

  """
    At the end: {nodes.size.with_noun("node", "nodes")}, {roots.with_noun("root", "roots")}
      most neighbors: {neighbors}
      most correspondents: {correspondents}
      deepest address: {depth}

    """
}
