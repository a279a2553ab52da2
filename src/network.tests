import ./retries { Settings }

const a = NodeId(0)
const b = NodeId(1)
const c = NodeId(2)
const d = NodeId(3)

// Sends a thousand messages over one link at tick 0, and counts those that arrive at each tick.
fn arrivals(quality: Quality) -> List<Int> {
  var network = Network<Int>.new(2, 1)
  network.link(a, b, quality)
  for message in 0..1000 { _ = network.transmit(Transit { from: b, to: a, message }, 0) }
  List.filled_by(6, now => network.take_arrivals(now).size)
}

expect arrivals(Quality { settings: Settings { delay: 3 } }) == [0, 0, 0, 1000, 0, 0]
expect arrivals(Quality { loss: 100 }).sum() == 0
expect 700 < arrivals(Quality { loss: 25 }).sum() < 800

test "jitter spreads messages over its whole range" {
  counts = arrivals(Quality { settings: Settings { delay: 2, jitter: 2 } })
  expect counts.sum() == 1000
  expect counts.map(count => count > 0) == [false, false, true, true, true, false]
}

test "nothing crosses a cut link, or reaches a node that's down" {
  var network = Network<Int>.new(2, 1)
  network.link(a, b, Quality {})
  expect network.obstacle(a, b) is none
  network.set_up(b, false)
  expect network.obstacle(a, b) == :receiver_down
  network.cut(b, a)
  expect network.obstacle(a, b) == :no_link
  expect network.transmit(Transit { from: a, to: b, message: 1 }, 0) == :no_link
}

test "the shortest path follows each change" {
  var network = Network<Int>.new(4, 1)
  for (from, to) in [(a, b), (b, c), (c, d)] { network.link(from, to, Quality {}) }
  expect network.shortest_hops(a, d) == 3
  network.link(a, c, Quality { settings: Settings { delay: 9 } })
  expect network.shortest_hops(a, d) == 2
  network.set_up(c, false)
  expect network.shortest_hops(a, d) is none
  network.set_up(c, true)
  expect network.shortest_hops(a, d) == 2
  network.cut(c, a)
  expect network.shortest_hops(a, d) == 3
}
