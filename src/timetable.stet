// A timetable says where each loader is in every second. It's only a proposal until it's replayed.
import ./mine { Loader, Mine }
import ./old_dispatch { Action, Route, Step }
import ./rules

// The loader has the section to drive, or the station to load or tip, from the second it enters to
// the second it leaves, including both.
pub data Move { action: Action, from: Size, to: Size, enters: Int, leaves: Int }

// Between two moves, the loader waits at the place that they share.
pub data Journey { moves: List<Move> }

// It has a journey for each of the mine's loaders, in the same order.
pub data Timetable { journeys: List<Journey> }

pub fn Move.through(step: Step, enters: Int) -> Move {
  Move { action: step.action, from: step.from, to: step.to, enters, leaves: enters + step.seconds }
}

// A loader that starts at its destination has arrived as soon as it's ready.
pub fn Journey.arrival(self, loader: Loader) -> Int {
  if @moves.last() is some(move) { move.leaves } else { loader.ready }
}

// Each loader leaves at its departure, and drives its whole route without stopping.
pub fn Timetable.nonstop(routes: [Route], departures: [Int]) -> Timetable {
  claim rules.runs_nonstop(result, departures)

  var journeys = List<Journey>()
  for index, route in routes {
    var moves = List<Move>(), now = departures[index]
    for step in route.steps {
      moves.push(Move.through(step, now))
      now += step.seconds
    }

    journeys.push(Journey { moves })
  }

  Timetable { journeys }
}

// This is 0 for a mine with no loaders.
pub fn Timetable.last_arrival(self, mine: Mine) -> Int {
  claim result >= 0 and rules.all_arrive_by(mine, self, result)
  claim result == 0 or not rules.all_arrive_by(mine, self, result - 1)

  var last = 0
  for index, journey in @journeys { last = max(last, journey.arrival(mine.loaders[index])) }
  last
}
