const sample = """
  # Every kind of line.
  seed 7
  link mill barn loss 5 delay 2 jitter 3  # A poor link.

  at 30 start barn
  at 20 crash barn
  at 20 cut barn mill
  at 5 send barn mill every 2 until 9
  send mill barn
  end 40
  """

test "steps are put in order of time, and then of line" {
  mill = NodeId(0)
  barn = NodeId(1)
  poor = Quality { settings: Settings { delay: 2, jitter: 3 }, loss: 5 }
  scenario = parse(sample)
  expect scenario.names == ["mill", "barn"] and scenario.end == 40 and scenario.seed == 7
  expect scenario.steps == [
    Step { line: 3, at: 0, event: :change(:link(mill, barn, poor)) },
    Step { line: 9, at: 0, event: :send(mill, barn, none) },
    Step { line: 8, at: 5, event: :send(barn, mill, Series { period: 2, until: 9 }) },
    Step { line: 6, at: 20, event: :change(:crash(barn)) },
    Step { line: 7, at: 20, event: :change(:cut(barn, mill)) },
    Step { line: 5, at: 30, event: :change(:start(barn)) },
  ]
}

expect parse("link a b") fails Mistake { line: none, .. }

// What's wrong with a line, when it's the fourth of a scenario that's otherwise right.
fn complaint(line: Str) -> Text {
  _ = parse("link a b\nseed 1\nend 50\n{line}") catch mistake {
    expect mistake.line == 4
    return mistake.message
  }

  "nothing"
}

test complaint {
  "at 50 send a b every 1 until 50" => "nothing"
  "fly a b"                         => "expected link, cut, crash, start, send, at, retries, seed or end"
  "at 5"                            => "expected `at TICK` before an event"
  "cut a"                           => "expected `cut A B`"
  "link a b delay"                  => "expected {usage("link")}"
  "link a b loss 1 loss 2"          => "the loss is given twice"
  "link a b loss 101"               => "a loss is at most 100"
  "link a b delay 0"                => "a delay or a period is at least 1 tick"
  "send a b every 0 until 9"        => "a delay or a period is at least 1 tick"
  "link a b.1"                      => "`b.1` isn't a name: use letters, digits, - and _"
  "link a a"                        => "the two nodes have to differ"
  "send a a"                        => "the two nodes have to differ"
  "send a c"                        => "no link names c"
  "at -1 cut a b"                   => "`-1` isn't a whole number"
  "at 9223372036854775807 cut a b"  => "9223372036854775807 is too large"
  "at 99999999999999999999 cut a b" => "99999999999999999999 is too large"
  "at 51 cut a b"                   => "this comes after the end"
  "at 9 send a b every 1 until 8"   => "`until` has to be between the first packet and the end"
  "at 9 send a b every 1 until 51"  => "`until` has to be between the first packet and the end"
  "at 9 cut a b\nat 8 cut b a"      => "there's no such link at that tick"
  "at 9 crash a\nat 8 crash a"      => "that node is already down"
  "start a"                         => "that node is already running"
  "end 60"                          => "the end is given twice"
  "seed 2"                          => "the seed is given twice"
  "link a b retries 15"             => "nothing"
  "link a b retries 16"             => "retries are at most 15"
  "retries 16"                      => "retries are at most 15"
  "retries 99999999999999999999"    => "retries are at most 15"
  "retries -1"                      => "`-1` isn't a whole number"
  "retries"                         => "expected `retries N` on a line of its own"
  "at 0 retries 3"                  => "expected `retries N` on a line of its own"
  "link a b retries 1 retries 1"    => "the retries are given twice"
}

expect parse("retries 0\nretries 0\nend 1") fails Mistake {
  line: 2,
  message: "the retries are given twice",
}

fn retries_of_links(text: Str) -> List<Int> {
  parse("{text}\nend 9").steps.filter_map(step => {
    if step.event is :change(:link(_, _, quality)) { Int(quality.settings.retries) } else { none }
  })
}

test retries_of_links {
  "link a b\nlink b c retries 2 loss 5"               => [0, 2]
  "link a b\nretries 3\nat 5 link b c delay 2"        => [3, 3]
  "link a b retries 0\nlink b c retries 7\nretries 3" => [0, 7]
  "link a b retries 7\nat 5 link a b"                 => [7, 0]
  "retries 3\nlink a retries"                         => [3]
}
