// What the report on a storm has to say, worked out from a checked log without report.stet.
import ./address { Address }
import ./journeys { Journey, Outcome }
import ./witness { Witness }

fn spelled(address: Address) -> Text {
  "n{Int(address.root)}" + address.path.map(branch => ".{branch}").join("")
}

// The lines for moves, readdressings, refusals and deliveries, without their indents.
pub fn expected_lines(witness: Witness) -> List<Text> {
  var lines = List<Text>()
  for sighting in witness.log {
    if sighting.entry is :moved(id, from, to) {
      lines.push("{sighting.at}  n{Int(id)} moves from {spelled(from)} to {spelled(to)}")
    }

    if sighting.entry is :readdressed(packet, detour) {
      change = "from {spelled(detour.from)} to {spelled(detour.card.address)}"
      lines.push("{sighting.at}  n{Int(detour.node)} readdresses packet {Int(packet)} {change}")
    }

    :finished(journey, outcome) = sighting.entry else continue
    start =
      "{sighting.at}  packet {Int(journey.id)} from n{Int(journey.from)} to n{Int(journey.to)}"
    names = journey.route.map(id => "n{Int(id)}")
    hops = names.size - 1
    if outcome is :dropped(:stale, address) {
      lines.push("{start} is refused by {names[hops]}, which now holds {spelled(address)}")
    } else if outcome is :delivered and journey.departure is some(departure) {
      shortest = departure.shortest.map(count => "{count}") else "none"
      lengths = "(shortest {shortest}, tree {departure.tree_distance})"
      lines.push("{start} arrives in {hops.with_noun("hop", "hops")} {lengths}: {names.join(" ")}")
    }
  }

  lines
}

pub fn expected_totals(witness: Witness) -> List<Text> {
  ends = witness.log.filter_map(sighting => {
    if sighting.entry is :finished(journey, outcome) { (journey, outcome) } else { none }
  })

  outcomes = ends.map(pair => pair.1)
  var lines: List<Text> = [
    "Address changes: {witness.log.count(sighting => sighting.entry is :moved(_, _, _))}",
    "Packets: {outcomes.size}",
    "  delivered: {outcomes.count(end => end is :delivered)}",
    "  refused as stale: {outcomes.count(end => end is :dropped(:stale, _))}",
    "  dropped with no route: {outcomes.count(end => end is :dropped(:dead_end | :other_root, _))}",
    "  lost to faults: {outcomes.count(end => end is :lost(_, _) | :lost_after(_, _) | :sender_down)}",
    "  given up with no address: {outcomes.count(end => end is :no_address)}",
    "  unfinished at the end: {outcomes.count(end => end is :unfinished)}",
  ]

  readdressed = Set.of(witness.log.filter_map(sighting => {
    if sighting.entry is :readdressed(packet, _) { packet } else { none }
  }))

  if readdressed.size > 0 { lines.push("Readdressed packets: {readdressed.size}") }

  lines.append(path_lines(ends))
  lines.append(table_lines(witness))

  // Of the messages, the log only accounts for traffic.
  load = witness.run.load
  traffic = ends.sum(((journey, outcome)) => transmissions(journey, outcome))
  others =
    "{load.adverts} adverts, {load.lookups} lookups, {load.notices_and_answers} notices and answers"
  lines.push("Messages: {others}, {traffic} traffic")
  if witness.storm.settings.any((_, changes) => changes.any(((_, link)) => link.retries > 0)) {
    lines.append(retry_lines(witness))
  }

  lines
}

fn retry_lines(witness: Witness) -> List<Text> {
  records = witness.ledger.records.values()
  var busiest = "none", most = 0
  for a in 0..witness.run.nodes.size {
    for b in a + 1..witness.run.nodes.size {
      repeats = records.sum(record => {
        is_here = (record.from, record.to) == (a, b) or (record.from, record.to) == (b, a)
        if is_here { record.tried_at.size - 1 } else { 0 }
      })

      if repeats > most {
        most = repeats
        busiest = "n{a} n{b} ({repeats})"
      }
    }
  }

  // The ledger can't see acknowledgments, so it takes the three counts that depend on them on
  // trust.
  load = witness.run.retry_load
  [
    "Repeats: {records.sum(record => record.tried_at.size - 1)}",
    "  acknowledgments: {load.acknowledgments}",
    "  discarded: {load.discarded}",
    "  abandoned: {load.abandoned}",
    "  most held: {witness.ledger.most_held}",
    "  most repeats: {busiest}",
  ]
}

fn transmissions(journey: Journey, outcome: Outcome) -> Int {
  ended_on_a_link = outcome is :lost(_, _) | :lost_after(_, _)
    or (outcome is :unfinished and journey.departure is not none)
  journey.route.size - 1 + Int(ended_on_a_link)
}

data Lengths { taken: Int, best: Int, by_tree: Int }

fn path_lines(ends: [(Journey, Outcome)]) -> List<Text> {
  var paths = List<Lengths>()
  for (journey, outcome) in ends {
    if outcome is :delivered and journey.departure is some(left) and left.shortest is some(best) {
      paths.push(Lengths { taken: journey.route.size - 1, best, by_tree: left.tree_distance })
    }
  }

  worst =
    paths.max_by(path => F64(path.taken) / F64(path.best)) else return ["Paths: none to compare"]
  (taken, best) = (paths.sum(path => path.taken), paths.sum(path => path.best))
  shortest_count = paths.count(path => path.taken <= path.best)
  [
    "Paths: {shortest_count} of {paths.size} were the shortest possible",
    "  hops: {taken} taken, {best} at best, {paths.sum(path => path.by_tree)} by the tree alone",
    "  stretch: {ratio(taken, best)} overall, {ratio(worst.taken, worst.best)} at worst",
  ]
}

fn ratio(a: Int, b: Int) -> Text { (F64(a) / F64(b)).to_fixed(2) }

fn table_lines(witness: Witness) -> List<Text> {
  running = witness.run.nodes.filter_map(slot => slot)
  depths = running.map(node => node.tree.position.address.path.size)
  roots = depths.count(depth => depth == 0)
  [
    "At the end: {witness.run.nodes.size} nodes, {roots.with_noun("root", "roots")}",
    "  most neighbors: {running.map(node => node.tree.neighbors.size).max() else 0}",
    "  most correspondents: {running.map(node => node.contacts.by_id.size).max() else 0}",
    "  deepest address: {depths.max() else 0}",
  ]
}
