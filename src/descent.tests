// Traces where every address in a run came from, by noting which advert each node follows at each
// tick. Unlike a node, it never forgets, and it takes no advert's word for anything.
import random
import ./address { NodeId }
import ./runs { run_to_end }
import ./scenario
import ./simulation { Simulation }
import ./storms { make_storm }

// How a node stood after one tick. Its ancestors are the nodes that its address came through,
// itself included, each with the tick at which that node had last started.
data Standing { parent: NodeId?, ancestors: Set<(NodeId, Int)> }

fn expect_no_descendant_followed(text: Str) {
  var run = Simulation.new(scenario.parse(text))
  var started_at = List.filled(run.nodes.size, 0), history = Map<(NodeId, Int), Standing>()
  while not run.is_over() {
    now = run.now
    for entry in run.step() {
      if entry is :changed(:start(id)) { started_at[Int(id)] = now }
    }

    for index, slot in run.nodes {
      some(node) = slot else continue
      id = NodeId(index)
      var standing = Standing { parent: node.tree.position.parent, ancestors: Set() }
      if standing.parent is some(parent) {
        above = history[(parent, node.tree.neighbors[parent].stamp)]
        expect above.parent != id
        standing.ancestors = above.ancestors
      }

      expect standing.ancestors.add((id, started_at[index]))
      history[(id, now)] = standing
    }
  }
}

// A cluster with slow links has settled when a line of better roots joins it, so that it passes
// from root to root. It's cut off again while word of those roots is still going around.
fn brief_visit(seed: u64) -> Text {
  var rng = random.new(seed), text = "end 500\n"
  (line, cluster) = (rng.between(1, 5), rng.between(2, 6))
  for n in 0..line { text.add("at 130 link n{n} n{n + 1}\n") }
  for n in 1..cluster {
    for _ in 0..rng.between(1, 2) {
      delay = rng.between(1, if rng.chance(0.5) { 60 } else { 2 })
      text.add("link n{line + n} n{line + rng.below(n)} delay {delay} jitter {rng.below(3)}\n")
    }
  }

  text.add("at {rng.between(135, 180)} cut n{line - 1} n{line}\n")
  for n in 0..line + cluster {
    at = rng.between(130, 300)
    if rng.chance(0.1) { text.add("at {at} crash n{n}\nat {at} start n{n}\n") }
  }

  text
}

test "no node follows its descendant, however late it hears of an old root" (seed: u64) {
  set_time_limit(120s)
  expect_no_descendant_followed(brief_visit(seed))
}

test "no node follows its descendant in a storm with slow links" (seed: u64) {
  set_time_limit(120s)
  expect_no_descendant_followed(make_storm(seed, has_slow_links: true).text)
}

// Following only other nodes' descendants isn't enough, if word of each old root can try every
// path.
test "a large cluster that's cut off doesn't keep chasing the roots that it has lost" {
  var rng = random.new(each(1, 2, 3)), text = "end 2500\n"
  for n in 0..40 { text.add("at 600 link n{n} n{n + 1}\n") }
  for n in 1..40 {
    for _ in 0..2 {
      text.add("link n{40 + n} n{40 + rng.below(n)} delay {rng.between(10, 60)}\n")
    }
  }

  // A silence of 40 ticks, and then time for word to cross the cluster and come back.
  expect run_to_end("{text}at 650 cut n39 n40").moves().all(at => at <= 650 + 40 + 2 * 4 * 60)
}
