// These tests run the real main on a simulated machine.
import server/scenarios { CommandResult, run_command, start_command }
import ./plain_report { expected_lines, expected_totals }
import ./storms { Storm, make_storm }
import ./witness { watch }

const examples = embed "../examples/"

fn example(file: Str) -> Text {
  (_, bytes) = examples.first_where(((name, _)) => name == file) else panic("there's no {file}")
  bytes.utf8() else panic("the examples are UTF-8")
}

// The names of the examples that have a file with this ending.
fn examples_with(ending: Str) -> List<Text> {
  examples.filter_map(((file, _)) => file.strip_suffix(ending).map(name => copy name))
}

fn with_tool(scene: fn()) {
  scenarios.run(main, autostart: false, () => {
    scenarios.write_file("village", example("village.mesh"))
    scene()
  })
}

test "each example has a report or a summary, so that none goes untested" {
  name = each(examples_with(".mesh"))
  expect examples_with(".out").has(name) or examples_with(".summary").has(name)
}

test "each example prints its report, from a file or from standard input" with scenarios {
  name = each(examples_with(".out"))
  (text, expected) = (example("{name}.mesh"), CommandResult { stdout: example("{name}.out") })
  with_tool(() => {
    scenarios.write_file("example.mesh", text)
    expect run_command("example.mesh") == expected
    expect run_command("", input: text) == expected
  })
}

test "each example that has a summary prints it" with scenarios {
  name = each(examples_with(".summary"))
  with_tool(() => {
    expect run_command("-s", input: example("{name}.mesh"))
      == CommandResult { stdout: example("{name}.summary") }
  })
}

test "a summary is the report's totals alone" with scenarios {
  with_tool(() => {
    summary = run_command("--summary village").stdout
    expect summary.starts_with("Address changes:") and example("village.out").ends_with(summary)
  })
}

test "each way of not arriving is put into words, and counted" with scenarios {
  input = """
    link r a
    link r b
    link a c
    at 10 send c b
    at 30 link a c loss 100
    at 30 send c b
    at 31 link a c
    at 31 send c b
    at 33 cut r b
    at 100 send c b
    at 110 send c b
    at 110 send c r
    at 120 crash r
    at 120 send c r
    at 120 send r c
    at 153 send c r
    at 700 send c r
    at 700 send c a
    at 730 send c a
    end 730
    """
  with_tool(() => {
    report = run_command("", input: input).stdout
    expect report.lines().filter(line => line.contains("  packet ")).map(line => line.trim()) == [
      "19  packet 1 from c to b arrives in 3 hops (shortest 3, tree 3): c a r b",
      "30  packet 2 from c to b is lost between c and a",
      "33  packet 3 from c to b is lost: the link between r and b is cut",
      "102  packet 4 from c to b is dropped by r: no neighbor is nearer r.2",
      "116  packet 6 from c to r arrives in 2 hops (shortest 2, tree 2): c a r",
      "120  packet 8 from r to c is lost: r is down",
      "122  packet 7 from c to r is lost: r is down",
      "154  packet 9 from c to r is dropped by a, whose root isn't r",
      "703  packet 11 from c to a arrives in 1 hop (shortest 1, tree 1): c a",
      "710  packet 5 from c to b is given up: no address was found",
      "730  packet 10 from c to r is still waiting for an address",
      "730  packet 12 from c to a is still on its way, and has left c",
    ]
    expect report.contains("""
      Packets: 12
        delivered: 3
        refused as stale: 0
        dropped with no route: 2
        lost to faults: 4
        given up with no address: 1
        unfinished at the end: 2
      """)
  })
}

test "a scenario with no nodes is an empty mesh" with scenarios {
  with_tool(() => {
    expect run_command("-s", input: "end 0").stdout.contains("At the end: 0 nodes, 0 roots\n")
  })
}

test "a mistake exits with 1, and a file that can't be read with 2" with scenarios {
  with_tool(() => {
    expect run_command("", input: "link a b\nsend a c\nend 9")
      == CommandResult { exit_code: 1, stderr: "mesh: line 2: no link names c\n" }
    expect run_command("", input: "")
      == CommandResult { exit_code: 1, stderr: "mesh: there's no `end TICK` line\n" }

    scenarios.write_file("binary", [u8(255)])
    expect run_command("binary")
      == CommandResult { exit_code: 1, stderr: "mesh: the scenario isn't UTF-8\n" }
    expect run_command("x")
      == CommandResult { exit_code: 2, stderr: "mesh: \"x\": no such file or folder\n" }
  })
}

test "a mistake is found in order of time, and reported by its line" with scenarios {
  with_tool(() => {
    stderr = "mesh: line 3: there's no such link at that tick\n"
    expect run_command("", input: "link a b\nlink b c\nat 9 cut a b\nat 8 cut b a\nend 20\n")
      == CommandResult { exit_code: 1, stderr }
  })
}

test "standard input doesn't stand in for a file that's missing" with scenarios {
  with_tool(() => {
    stderr = "mesh: \"nowhere.mesh\": no such file or folder\n"
    expect run_command("nowhere.mesh", input: "link a b\nend 5\n")
      == CommandResult { exit_code: 2, stderr }
  })
}

test "a reader that goes away ends the tool with 141" with scenarios {
  with_tool(() => {
    process = start_command("village")
    process.close_output()
    expect process.wait_for_exit(1m) == 141
  })
}

test "a packet that had no path when it left is left out of the stretch" with scenarios {
  input = """
    link a b
    link b c
    at 10 send a c
    at 30 cut b c
    at 30 send a c
    at 31 link b c
    end 40
    """
  with_tool(() => {
    report = run_command("", input: input).stdout
    expect report.contains(
      "packet 2 from a to c arrives in 2 hops (shortest none, tree 2): a b c\n"
    )
    expect report.contains("delivered: 2\n") and report.contains("Paths: 1 of 1 ")
  })
}

fn node_number(name: Str) -> Int {
  name[1..].to_int() else panic("a storm's nodes are numbered")
}

// A reader who knows the first links and follows the report knows the links at every tick.
fn expect_true_links(storm: Storm, lines: [Text]) {
  var links = storm.at(0).links.map(row => row.map(link => link is not none))
  for tick in 0..=storm.history.size {
    for line in lines.filter(text => text.starts_with("{tick}  * ")) {
      (a, b, is_linked) = match line.words().list()[2..] {
        [from, "is", "linked", "to", to, ..] => (node_number(from), node_number(to), true)
        [_, _, "between", from, "and", to, "is", "cut"] =>
          (node_number(from), node_number(to), false)
        else => continue
      }

      links[a][b] = is_linked
      links[b][a] = is_linked
    }

    expect links == storm.at(tick).links.map(row => row.map(link => link is not none))
  }
}

// Runs the command on a storm, checks what it prints, and returns that.
fn checked_storm_report(seed: u64, has_retries: Bool = false) -> Text {
  storm = make_storm(seed, has_retries)
  seen = watch(storm)
  full = run_command("", input: storm.text).stdout
  lines = full.lines().map(line => copy line.trim())
  topics = [" moves from ", " readdresses ", " is refused ", " arrives in "]
  expect lines.filter(line => topics.any(topic => line.contains(topic))) == expected_lines(seen)
  expect lines.count(line => line.contains("  packet ")) == storm.sendings.size
  expect_true_links(storm, lines)

  totals = expected_totals(seen).join("\n") + "\n"
  expect run_command("--summary", input: storm.text) == CommandResult { stdout: totals }
  expect full.ends_with(totals)
  full
}

test "a storm's printed moves, refusals, paths and totals are true" (seed: u64) with scenarios {
  set_time_limit(120s)
  with_tool(() => { _ = checked_storm_report(seed) })
}

test "the report on a storm with retries is true" (seed: u64) with scenarios {
  set_time_limit(120s)
  with_tool(() => { _ = checked_storm_report(seed, has_retries: true) })
}

test "the report on a storm with a refusal and a pathless delivery is true" with scenarios {
  with_tool(() => {
    full = checked_storm_report(16)
    expect full.contains(" is refused ") and full.contains("(shortest none")
  })
}

test "a packet that beats the shortest path of its time counts as shortest" with scenarios {
  input = """
    link r b
    link r d
    link a b delay 20
    at 60 send a d
    at 150 send a d
    at 151 link b d
    end 190
    """
  with_tool(() => {
    report = run_command("", input: input).stdout
    expect report.contains("packet 2 from a to d arrives in 2 hops (shortest 3, tree 3): a b d\n")
    expect report.contains("Paths: 2 of 2 ") and report.contains("hops: 5 taken, 6 at best")
  })
}

test "a link that's cut and made again at tick 0 isn't reported as cut" with scenarios {
  with_tool(() => {
    report = run_command("", input: "link a b\ncut a b\nlink a b\nend 5").stdout
    expect report == run_command("", input: "link a b\nend 5").stdout
  })
}

test "a link's line shows its retries, if it has any" with scenarios {
  input = "retries 3\nat 1 link a b\nat 2 link a b retries 0\nat 3 link a b loss 5 retries 0\nend 3"
  with_tool(() => {
    expect run_command("", input: input).stdout.lines().filter(line => line.contains("*")) == [
      "    1  * a is linked to b (delay 1, jitter 0, loss 0%, retries 3)",
      "    2  * a is linked to b",
      "    3  * a is linked to b (delay 1, jitter 0, loss 5%)",
    ]
  })
}

test "a summary ends with the retries too, and a link with 0 adds nothing to them" with scenarios {
  input = "link a b\nlink b c retries 0\nretries 3\nat 10 send a c\nend 30\n"
  summary = """
    Address changes: 3
    Packets: 1
      delivered: 1
      refused as stale: 0
      dropped with no route: 0
      lost to faults: 0
      given up with no address: 0
      unfinished at the end: 0
    Paths: 1 of 1 were the shortest possible
      hops: 2 taken, 2 at best, 2 by the tree alone
      stretch: 1.00 overall, 1.00 at worst
    At the end: 3 nodes, 1 root
      most neighbors: 2
      most correspondents: 1
      deepest address: 2
    Messages: 20 adverts, 2 lookups, 2 notices and answers, 2 traffic
    Repeats: 0
      acknowledgments: 3
      discarded: 0
      abandoned: 0
      most held: 1
      most repeats: none

    """
  with_tool(() => {
    expect run_command("-s", input: input) == CommandResult { stdout: summary }
  })
}

test "more than 15 retries is a mistake" with scenarios {
  with_tool(() => {
    expect run_command("", input: "link a b retries 16\nend 10\n")
      == CommandResult { exit_code: 1, stderr: "mesh: line 1: retries are at most 15\n" }
  })
}

test "the totals have retries only if some link ever does" with scenarios {
  with_tool(() => {
    unused = run_command("", input: "retries 3\nlink a b retries 0\nsend a b\nend 30")
    expect unused == run_command("", input: "link a b\nsend a b\nend 30")

    brief = run_command("", input: "at 5 link a b retries 1\nat 6 link a b\nend 30")
    expect brief.stdout.contains("\nRepeats: 0\n")
  })
}

// Each link has two repeats, and those between z and y come last, one in each direction.
test "the link with the most repeats follows the order in which nodes were named" with scenarios {
  input = """
    retries 1
    link z y
    link x y
    at 10 send x y
    at 10 send y z
    at 30 cut x y
    at 30 cut y z
    at 30 send x y every 1 until 31
    at 35 send y z
    at 36 send z y
    end 45
    """
  with_tool(() => {
    report = run_command("-s", input: input).stdout
    expect report.contains("Repeats: 4\n") and report.ends_with("  most repeats: z y (2)\n")
  })
}

test "the largest delay, jitter and retries don't overflow" with scenarios {
  link = "link a b delay {1 << 56} jitter {1 << 56} retries 15"
  input = "link a b\nat 10 send a b every 10 until 20\nat 20 {link}\nend 30"
  with_tool(() => {
    expect run_command("", input: input).stdout.contains("packet 2 from a to b is still on its way")
  })
}
