// Which of a scenario's steps happen at each tick, and in what order.
import ./scenario { Step }
import ./ticks { Tick }

pub type Schedule {
  // A series is put here again for each packet, and its step keeps the tick of its first.
  by_tick: Map<Tick, List<Step>> = Map(),
}

pub fn Schedule.new(steps: [Step]) -> Schedule {
  var schedule = Schedule {}
  for step in steps { schedule.add(step, step.at) }
  schedule
}

// Returns this tick's steps in the order of their lines, but with the later packets of series last.
// No tick may be skipped.
pub fn Schedule.take_due(edit self, now: Tick) -> List<Step> {
  var due = @by_tick.swap_remove(now) else return []
  due.sort_by(step => (step.at < now, step.line))
  for step in due {
    if step.event is :send(_, _, some(series)) and series.period <= series.until - now {
      @add(step, now + series.period)
    }
  }

  due
}

fn Schedule.add(edit self, step: Step, at: Tick) { @by_tick.get_or_insert(at, []).push(step) }
