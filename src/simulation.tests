import ./runs { run_to_end }

// Runs a scenario, and says how each packet ended and which way it went, in the order of sending.
fn outcomes(text: Str) -> List<Text> {
  run = run_to_end(text)
  run.endings().map(ending => {
    word = match ending.outcome {
      :dropped(reason, _) => "{reason.name}"
      :lost(loss, _) => "{loss.name}"
      :lost_after(tries, _) => "lost at {ending.at} after {tries}"
      else => "{ending.outcome}"
    }

    route = ending.journey.route.map(id => run.names[Int(id)][..]).join(" ")
    "{word}: {route}"
  })
}

const fork = "link r a\nlink r b\nlink a c\nlink b d\n"

test "a side link shortens the path" {
  expect outcomes("{fork}at 20 send c d\nend 50") == ["delivered: c a r b d"]
  expect outcomes("{fork}link c d\nat 20 send c d\nend 50") == ["delivered: c d"]
  expect outcomes("{fork}link c b\nat 20 send c d\nend 50") == ["delivered: c b d"]
}

test "a whole branch moves, and its correspondent follows it" {
  text = "{fork}link a b\nlink r s\nat 20 send s c\nat 40 cut r a\nat 100 send s c\nend 110"
  expect outcomes(text) == ["delivered: s r a c", "delivered: s r b a c"]
}

test "a newcomer inherits an address, and refuses its last owner's packet" {
  text = """
    link r a
    link r old
    at 20 send a old
    at 30 crash old
    at 90 link r new
    at 120 send a old
    at 130 send a new
    end 150
    """
  expect outcomes(text) == ["delivered: a r old", "stale: a r new", "delivered: a r new"]
}

test "correspondents find each other again after the root dies" {
  text = "{fork}link a b\nat 20 send c d\nat 40 crash r\nat 200 send c d\nat 200 send d c\nend 203"
  expect outcomes(text) == ["delivered: c a b d", "delivered: c a b d", "delivered: d b a c"]
}

test "a node that restarts elsewhere tells nobody, so it's found after a bounce" {
  text = """
    {fork}at 20 send a d
    at 40 crash d
    at 40 cut b d
    at 40 link c d
    at 50 start d
    at 200 send a d
    at 220 send a d
    end 250
    """
  expect outcomes(text) == ["delivered: a r b d", "dead_end: a r b", "delivered: a c d"]
}

test "a packet waits out a partition" {
  text = "{fork}at 20 cut r b\nat 100 send c d\nat 200 link r b\nend 400"
  expect outcomes(text) == ["delivered: c a r b d"]
}

// The first packet leaves at tick 564, and a moves at 725.
test "a sender whose packet waited long still tells the recipient of a move" {
  text = """
    link r a
    link r b
    link r c
    at 10 cut r b
    at 100 send a b
    at 500 link r b
    at 690 cut r a
    at 690 link c a
    at 750 link r heir
    at 800 send b a
    end 810
    """
  expect outcomes(text) == ["delivered: a r b", "delivered: b r c a"]
}

test "each way of not arriving has its own outcome" {
  known = "link a b\nat 10 send a b\n"
  expect outcomes("{known}at 20 cut a b\nat 20 send a b\nend 30")[1] == "no_link: a"
  expect outcomes("{known}at 20 send a b\nat 21 cut a b\nend 30")[1] == "no_link: a"
  expect outcomes("{known}at 20 link a b loss 100\nat 20 send a b\nend 30")[1] == "noise: a"
  expect outcomes("{known}at 20 crash b\nat 20 send a b\nend 30")[1] == "receiver_down: a"
  expect outcomes("{known}at 20 crash a\nat 20 send a b\nend 30")[1] == "sender_down: a"
  expect outcomes("{known}at 11 crash a\nend 30") == ["sender_down: a"]
  expect outcomes("{known}crash b\nend 610") == ["no_address: a"]
  expect outcomes("{known}crash b\nend 609") == ["unfinished: a"]
}

test "a packet outlives its sender" {
  expect outcomes("link a b delay 5\nat 30 send a b\nat 42 crash a\nend 50") == ["delivered: a b"]
}

test "a series includes its last tick" {
  expect outcomes("link a b\nat 10 send a b every 5 until 20\nend 30").size == 3
  expect outcomes("link a b\nat 10 send a b every 5 until 19\nend 30").size == 2
}

test "packets are numbered by tick and line, with a series' later ones last" (
  series: List<(u8, u8)>,
) {
  var text = "end 20\n", expected = List<(Int, Bool, Int)>()
  for line, (offset, gap) in series {
    (first, period) = (Int(offset) % 8, Int(gap) % 6 + 1)
    text.add("link a n{line}\nat {first} send a n{line} every {period} until 20\n")
    for tick in first..=20 by period { expected.push((tick, tick > first, line)) }
  }

  run = run_to_end(text)
  recipients = run.endings().map(ending => run.names[Int(ending.journey.to)])
  expect recipients == expected.sorted().map(sent => "n{sent.2}")
}

// At tick 23, r starts, answers c's lookup and then moves. Its notice overtakes that answer.
test "a node that moves on the tick that it starts isn't taken to have moved back" {
  run = run_to_end("""
    at 20 link top r
    link r c
    at 22 send c r
    at 23 link r c jitter 9
    at 23 crash r
    at 23 start r
    end 60
    """)
  heard = run.log.filter_map(seen => {
    if seen.entry is :learned(_, card) and card.id == NodeId(1) { card.address } else { none }
  })

  expect heard == [Address { root: NodeId(0), path: [1] }]
}

fn correspondents_at_end(text: Str) -> Int {
  run_to_end(text).ended.nodes.filter_map(slot => slot?.contacts.by_id.size).sum()
}

test "two nodes that keep moving forget each other once their traffic stops" {
  var text = "link r a\nlink a b delay 5\nat 100 send a b\nend 3000\n"
  for tick in 130..2900 by 140 { text.add("at {tick} crash r\nat {tick + 70} start r\n") }
  text.add("at 400 crash b\nat 400 start b\n")
  expect correspondents_at_end(text) == 0
}

test "two restarted nodes don't trade notices forever over a slow link" {
  text = """
    link a b delay 310
    crash a
    crash b
    at 1 start a
    at 1 start b
    at 1000 send a b
    end 4000
    """
  expect correspondents_at_end(text) == 0
}

fn move_count(text: Str) -> Int { run_to_end(text).moves().size }

// While the link is fast, one advert overtakes five others, which keep arriving after it.
test "a neighbor whose adverts arrive out of order isn't taken for dead" {
  expect move_count("link a b delay 60\nat 200 link a b\nat 210 link a b delay 60\nend 500") == 1
}

// Word that r.1 has passed from a to heir takes 100 ticks to reach x, so x and y both hold r.1.2.
test "of two live nodes with one address, neither gets the other's packets" {
  text = """
    link r a
    link r s
    link a x delay 100
    at 300 send s x
    at 700 cut r a
    at 740 link r heir
    at 745 link heir y
    at 760 send s x
    at 760 send s y
    end 790
    """
  expect outcomes(text) == ["delivered: s r a x", "stale: s r heir y", "delivered: s r heir y"]
}

// These two are the limits of the timers, which README.md gives.
test "a lone packet is given up if its lookup and answer take over 600 ticks" {
  expect outcomes("link a b delay 300\nat 1000 send a b\nend 2000") == ["delivered: a b"]
  expect outcomes("link a b delay 301\nat 1000 send a b\nend 2000") == ["no_address: a"]
}

test "a link that loses nothing is only taken for dead if its jitter is over 30" {
  expect move_count("link a b jitter 30\nend 20000") == 1
  expect move_count("link a b jitter 60\nend 20000") > 1
}

// The outcome of a packet that a sends to c at tick 60. Its tries on the first link leave at 60, 66
// and 72, and each takes 3 ticks.
fn outcome_with_retries(faults: Str) -> Text {
  mesh = "retries 2\nlink a b delay 3\nlink b c\nat 20 send a c\nat 60 send a c\nend 200\n"
  outcomes(mesh + faults.replace(", ", "\n"))[1]
}

test outcome_with_retries {
  // A cut link keeps its settings.
  "at 60 cut a b"                                   => "lost at 78 after 3: a"
  "at 60 cut a b, at 72 link a b delay 3"           => "delivered: a b c"
  "at 60 cut a b, at 72 link a b delay 3 retries 0" => "delivered: a b c"
  "at 60 cut a b, at 72 link a b delay 2"           => "lost at 72 after 2: a"
  // The packet has crossed, so it doesn't matter that a abandons it, or crashes.
  "at 64 cut a b, at 60 link b c delay 30"          => "delivered: a b c"
  "at 64 crash a, at 60 link b c delay 30"          => "delivered: a b c"
  "at 64 cut a b, at 60 link b c delay 4 loss 100"  => "lost at 87 after 3: a b"
  // A copy that's on the link outlives its sender.
  "at 61 crash a"                                   => "delivered: a b c"
  "at 61 crash a, at 62 cut a b"                    => "lost at 63 after 1: a"
  "at 61 crash b, at 64 crash a"                    => "lost at 64 after 1: a"
  "at 61 crash b, at 64 start b, at 67 crash a"     => "lost at 69 after 2: a"
  // A restarted node takes a first try, but not a repeat.
  "at 61 crash b, at 62 start b"                    => "other_root: a b"
  "at 61 crash b, at 64 start b"                    => "lost at 78 after 3: a"
  // It knows its links' settings, even those that changed while it was down.
  "at 1 crash b, at 2 link b c retries 4, at 3 start b, at 60 cut b c" => "lost at 73 after 5: a b"
}

// g restarts twice and tells nobody. So x believes that it's below y, and y that it's below x.
const crossed_cards = """
  link r x
  link r y
  link y g
  at 20 send x g
  at 40 crash g
  at 40 cut y g
  at 40 link x g
  at 50 start g
  at 70 send y g
  at 90 crash g
  at 90 cut x g
  at 90 link r g
  at 100 start g

  """

test "two nodes with different old addresses don't pass a packet back and forth forever" {
  traffic = "at 200 send x g every 500 until 700\nat 200 send y g every 500 until 700\n"
  expect outcomes("{crossed_cards}{traffic}retries {each(0, 2)}\nend 1000")[2..] == [
    "dead_end: x r y r x r y",
    "dead_end: y r x r y r x",
    "delivered: x r g",
    "delivered: y r g",
  ]
}

test "the sender of a packet that circles old addresses gets its bounce, and finds the recipient" {
  traffic = "link r s\nat 20 send s g\nat 200 send s g every 20 until 220\n"
  expect outcomes("{crossed_cards}{traffic}end 250")[3..]
    == ["dead_end: s r y r x r y", "delivered: s r g"]
}

// b sends the packet back at tick 119, just after its acknowledgment, and both are lost.
test "a packet that turns back isn't confused with the copy that its last hop still holds" {
  text = """
    retries 2
    link a b
    link b g
    link a c
    link c d
    link d g
    link a s delay 8
    at 30 send s g
    at 30 send b g
    at 70 cut b g
    at 110 send s g
    at 119 link a b loss 100
    end 140

    """
  expect outcomes("{text}at 120 link a b")[2] == "delivered: s a b a c d g"
  expect outcomes(text)[2] == "lost at 125 after 3: s a b"
}
