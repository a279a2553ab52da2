// mesh [--summary] [SCENARIO]
//
// Simulates the scenario in the named file, or on standard input, and prints a report.
import cli
import io
import system
import ./report { Report }
import ./scenario { Scenario }
import ./simulation { Simulation }

// Simulates a mesh whose nodes take their addresses from a spanning tree.
data Options {
  file: cli.File?,
  summary: Bool,  // print only the totals
}

Options is cli.Cli { file as "SCENARIO", summary as "-s --summary" }

fn read_scenario(file: cli.File?) -> Scenario {
  bytes = io.reader_or_stdin(file?.path()).read_all()
  text = bytes.utf8() else fail scenario.Mistake { line: none, message: "the scenario isn't UTF-8" }
  scenario.parse(text)
}

// Lines are printed as they happen, so a long run doesn't have to keep them.
fn print_run(plan: Scenario, is_summary: Bool, print: fn([u8]) fails io.Error) {
  var run = Simulation.new(plan), account = Report.new(plan.names)
  while not run.is_over() {
    now = run.now
    for entry in run.step() {
      account.count(entry)
      if not is_summary and account.line(now, entry) is some(line) { print(line) }
    }
  }

  if not is_summary { print("\n{account.node_table(run.nodes)}\n") }
  print(account.totals(run))
}

fn main() -> u8 {
  options = cli.read<Options>("mesh") catch e { return cli.report(e) }
  plan = read_scenario(options.file) catch e {
    return match e {
      scenario.Mistake(mistake) => {
        place = if mistake.line is some(line) { "line {line}: " } else { "" }
        io.report(1, "mesh: {system.unquoted_line(place + mistake.message)}")
      }
      io.Error(reason) => io.report(2, "mesh: {reason}")
    }
  }

  io.with_stdout(print => print_run(plan, options.summary, print)) catch e {
    return io.report(3, "mesh: the report is incomplete: {e}")
  }

  0
}
