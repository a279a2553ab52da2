import ./address { Address }
import ./tree { Position }

const me = NodeId(0)
const near = NodeId(1)
const far = NodeId(2)

// The wait is 2 ticks on the link to `near`, and 6 on the link to `far`.
const to_near = Settings { delay: 1, jitter: 0, retries: 3 }
const to_far = Settings { delay: 2, jitter: 1, retries: 2 }

fn sample(started_at: Tick = 0) -> Retries<Text> {
  var retries = Retries<Text>.new(me, started_at)
  retries.set_link(near, to_near)
  retries.set_link(far, to_far)
  retries
}

fn first_try(edit retries: Retries<Text>, to: NodeId, take message: Text, now: Tick) -> Label {
  retries.hold(to, message, 0, now) else panic("the link has retries")
}

// Runs the timers of a node that knows these neighbors, and says what it does at which tick.
fn run(
  edit retries: Retries<Text>,
  from: Tick,
  until: Tick,
  known: [NodeId] = [near, far],
) -> List<Text> {
  position = Frozen.of(Position { address: Address { root: me }, parent: none, beat: 0 })
  neighbor = Neighbor { position, stamp: 0, heard_at: 0, branch: 1, offer: none }
  var log = List<Text>()
  for now in from..=until {
    for task in retries.tick(Map.of(known, id => (id, neighbor)), now) {
      log.push(match task {
        :repeat(_, message, _) => "{now} repeat {message}"
        :abandon(message, _) => "{now} abandon {message}"
      })
    }
  }

  log
}

test "a message is repeated after each wait, and abandoned a wait after the last repeat" {
  var retries = sample()
  _ = first_try(edit retries, far, "x", 0)
  expect run(edit retries, 0, 18) == ["6 repeat x", "12 repeat x", "18 abandon x"]
  expect retries.is_empty()
}

test "an acknowledged message isn't repeated, and leaves nothing behind" {
  var retries = sample()
  retries.settle(first_try(edit retries, far, "x", 0).id)
  expect run(edit retries, 0, 6).is_empty() and retries.is_empty()
}

test "nothing is held on a link without retries" {
  var retries = sample()
  retries.set_link(far, Settings { ..to_far, retries: 0 })
  expect retries.hold(far, "x", 0, 0) is none and retries.is_empty()
}

test "the oldest message goes first, even if a newer one has been waiting longer" {
  var retries = sample()
  _ = first_try(edit retries, near, "old", 0)
  _ = first_try(edit retries, far, "new", 0)
  expect run(edit retries, 0, 6)[2..] == ["6 repeat old", "6 repeat new"]
}

test "a message for a forgotten neighbor is abandoned when its wait ends" {
  var retries = sample()
  _ = first_try(edit retries, far, "x", 0)
  expect run(edit retries, 0, 5, known: [near]).is_empty()
  expect run(edit retries, 6, 6) == ["6 repeat x"]
  expect run(edit retries, 7, 30, known: [near]) == ["12 abandon x"]
}

test "another delay or jitter abandons a message, even if the wait would be the same" {
  var retries = sample()
  _ = first_try(edit retries, far, "x", 0)
  retries.set_link(
    far,
    each(
      Settings { ..to_far, delay: 9 },
      Settings { ..to_far, jitter: 0 },
      Settings { ..to_far, delay: 1, jitter: 2 },
    ),
  )
  expect run(edit retries, 0, 30) == ["6 abandon x"]
}

test "the number of retries is fixed at the first try" {
  var retries = sample()
  _ = first_try(edit retries, far, "x", 0)
  retries.set_link(far, Settings { ..to_far, retries: each(0, 15) })
  expect run(edit retries, 0, 30) == ["6 repeat x", "12 repeat x", "18 abandon x"]
}

test "an acknowledgment from before a restart settles nothing" {
  var before = sample(), after = sample(started_at: 1)
  earlier = first_try(edit before, near, "old", 0)
  _ = first_try(edit after, near, "new", 1)
  after.settle(earlier.id)
  expect run(edit after, 1, 3) == ["3 repeat new"]
}
