// Runs a whole scenario, for tests that only look at what was recorded and at how things ended.
import ./journeys { Journey, Outcome }
import ./scenario
import ./simulation { Entry, Simulation }

pub data Sighting { at: Int, entry: Entry }

pub data Run { names: List<Text>, ended: Simulation, log: List<Sighting> }

pub data Ending { at: Int, journey: Journey, outcome: Outcome }

pub fn run_to_end(text: Str) -> Run {
  plan = scenario.parse(text)
  var simulation = Simulation.new(plan), log = List<Sighting>()
  while not simulation.is_over() {
    at = simulation.now
    for entry in simulation.step() { log.push(Sighting { at, entry }) }
  }

  Run { names: plan.names, ended: simulation, log }
}

// How each packet ended, in order of number.
pub fn Run.endings(self) -> List<Ending> {
  endings = @log.filter_map(seen => {
    :finished(journey, outcome) = seen.entry else return none
    Ending { at: seen.at, journey, outcome }
  })

  endings.sorted_by(ending => ending.journey.id)
}

// The tick of each move.
pub fn Run.moves(self) -> List<Int> {
  @log.filter(seen => seen.entry is :moved(_, _, _)).map(seen => seen.at)
}
