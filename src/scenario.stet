// Reads the links, traffic and faults to simulate. README.md describes the format.
import ./address { NodeId }
import ./retries { RetryCount, Settings }
import ./ticks { Period, Tick }

pub type Percent = Int where 0 <= it <= 100

// All that a `link` line gives. The nodes are told the settings, but not the loss.
pub data Quality { settings: Settings = Settings {}, loss: Percent = 0 }

// A `send` line's packets leave every `period` ticks, up to the tick `until`.
pub data Series { period: Period, until: Tick }

// A change to the mesh itself.
pub type Change =
  | link(NodeId, NodeId, Quality)
  | cut(NodeId, NodeId)
  | crash(NodeId)
  | start(NodeId)

pub type Event = change(Change) | send(from: NodeId, to: NodeId, Series?)

pub data Step { line: Size, at: Tick, event: Event }

// A node's id is its place in `names`. The steps are in order of time, and then of line.
pub data Scenario { names: List<Text>, steps: List<Step>, end: Tick, seed: Size }

pub data Mistake { line: Size?, message: Text }

const name_chars = ascii_set_where(c => c is 'a'..='z' | 'A'..='Z' | '0'..='9' | '_' | '-')

type Parser {
  line: Size = 0,
  ids: Map<Text, NodeId> = Map(),
  steps: List<Step> = [],
  end: Tick? = none,
  seed: Size? = none,
  default_retries: RetryCount? = none,
  // The `link` lines that don't give their own retries. The default may come after them.
  lines_with_default: Set<Size> = Set(),
}

pub fn parse(text: Str) -> Scenario {
  var parser = Parser {}
  for line in text.lines() {
    parser.line += 1
    parser.read_line(line.cut('#').0.words().list())
  }

  end = parser.end else fail Mistake { line: none, message: "there's no `end TICK` line" }
  parser.apply_default_retries()
  steps = parser.steps.sorted_by(step => step.at)
  scenario = Scenario { names: parser.ids.keys(), steps, end, seed: parser.seed else 0 }
  check_steps(scenario)
  scenario
}

fn Parser.mistake(self, take message: Text) -> Mistake { Mistake { line: @line, message } }

fn Parser.read_line(edit self, words: [Str]) {
  match words {
    [] => {}
    ["end", tick] => {
      if @end is not none { fail @mistake("the end is given twice") }
      @end = @number(tick)
    }
    ["seed", seed] => {
      if @seed is not none { fail @mistake("the seed is given twice") }
      @seed = @number(seed)
    }
    ["retries", count] => {
      if @default_retries is not none { fail @mistake("the retries are given twice") }
      @default_retries = @retries(count)
    }
    ["at", tick, _, ..] => @add_step(@number(tick), words[2..])
    else => @add_step(0, words)
  }
}

fn Parser.add_step(edit self, at: Tick, words: [Str]) {
  event: Event = match words {
    ["link", a, b, ..] => {
      if not words[3..].has("retries") { @lines_with_default.add(@line) }
      :change(:link(@node(a), @node(b), @quality(words[3..])))
    }
    ["cut", a, b] => :change(:cut(@node(a), @node(b)))
    ["crash", a] => :change(:crash(@node(a)))
    ["start", a] => :change(:start(@node(a)))
    ["send", a, b] => :send(@node(a), @node(b), none)
    ["send", a, b, "every", period, "until", until] => {
      :send(@node(a), @node(b), Series { period: @period(period), until: @number(until) })
    }
    else => fail @mistake("expected {usage(words[0])}")
  }

  @steps.push(Step { line: @line, at, event })
}

fn Parser.apply_default_retries(edit self) {
  retries = @default_retries else return
  for edit step in @steps {
    if step.event is :change(:link(a, b, quality)) and @lines_with_default.has(step.line) {
      settings = Settings { ..quality.settings, retries }
      step.event = :change(:link(a, b, Quality { ..quality, settings }))
    }
  }
}

table usage(word: Str) -> Str {
  "link"    => "`link A B [delay TICKS] [jitter TICKS] [loss PERCENT] [retries N]`"
  "cut"     => "`cut A B`"
  "crash"   => "`crash A`"
  "start"   => "`start A`"
  "send"    => "`send A B [every TICKS until TICK]`"
  "at"      => "`at TICK` before an event"
  "end"     => "`end TICK` on a line of its own"
  "seed"    => "`seed NUMBER` on a line of its own"
  "retries" => "`retries N` on a line of its own"
  else      => "link, cut, crash, start, send, at, retries, seed or end"
}

fn Parser.quality(self, words: [Str]) -> Quality {
  var quality = Quality {}, seen = List<Str>()
  for option in words.chunks(2) {
    if seen.has(option[0]) {
      verb = if option[0] == "retries" { "are" } else { "is" }
      fail @mistake("the {option[0]} {verb} given twice")
    }

    seen.push(option[0])
    match option {
      ["delay", ticks] => quality.settings.delay = @period(ticks)
      ["jitter", ticks] => quality.settings.jitter = @number(ticks)
      ["loss", percent] => {
        quality.loss = Percent.of(@number(percent)) else fail @mistake("a loss is at most 100")
      }
      ["retries", count] => quality.settings.retries = @retries(count)
      else => fail @mistake("expected {usage("link")}")
    }
  }

  quality
}

fn Parser.node(edit self, name: Str) -> NodeId {
  if name.skip(0, name_chars) < name.size {
    fail @mistake("`{name}` isn't a name: use letters, digits, - and _")
  }

  @ids.get_or_insert(name, NodeId(@ids.size))
}

fn Parser.check_digits(self, word: Str) {
  if not word.bytes.all(c => c.is_digit()) { fail @mistake("`{word}` isn't a whole number") }
}

fn Parser.number(self, word: Str) -> Size {
  @check_digits(word)
  if word.to_int() is some(number) and Size.of(number) is some(size) { return size }
  fail @mistake("{word} is too large")
}

fn Parser.period(self, word: Str) -> Period {
  Period.of(@number(word)) else fail @mistake("a delay or a period is at least 1 tick")
}

fn Parser.retries(self, word: Str) -> RetryCount {
  @check_digits(word)
  if word.to_int() is some(number) and RetryCount.of(number) is some(retries) { return retries }
  fail @mistake("retries are at most 15")
}

// Refuses a step that could have no effect, since it's probably a slip.
fn check_steps(scenario: Scenario) {
  var ever_linked = Set<NodeId>()
  for step in scenario.steps {
    if step.event is :change(:link(a, b, _)) { ever_linked.extend([a, b]) }
  }

  var links = Set<(NodeId, NodeId)>(), down = Set<NodeId>()
  for step in scenario.steps {
    named: List<NodeId> = match step.event {
      :change(:link(a, b, _) | :cut(a, b)) | :send(a, b, _) => [a, b]
      :change(:crash(a) | :start(a)) => [a]
    }

    if named.first_where(id => not ever_linked.has(id)) is some(id) {
      fail step.mistake("no link names {scenario.names[Int(id)]}")
    }

    if named is [a, b] and a == b { fail step.mistake("the two nodes have to differ") }
    if step.at > scenario.end { fail step.mistake("this comes after the end") }

    match step.event {
      :change(:link(a, b, _)) => links.add((min(a, b), max(a, b)))
      :change(:cut(a, b)) => if not links.swap_remove((min(a, b), max(a, b))) {
        fail step.mistake("there's no such link at that tick")
      }
      :change(:crash(a)) => if not down.add(a) { fail step.mistake("that node is already down") }
      :change(:start(a)) => if not down.swap_remove(a) {
        fail step.mistake("that node is already running")
      }
      :send(_, _, none) => {}
      :send(_, _, some(series)) => if not step.at <= series.until <= scenario.end {
        fail step.mistake("`until` has to be between the first packet and the end")
      }
    }
  }
}

fn Step.mistake(self, take message: Text) -> Mistake { Mistake { line: @line, message } }
