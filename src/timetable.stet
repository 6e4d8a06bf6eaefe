// A timetable says where each loader is in every second. It's only a proposal until it's replayed.
import ./mine { Loader, Mine }
import ./old_dispatch { Action, Route, Step }
import ./rules

// The loader has the section to drive, or the station to load or tip, from the second it enters to
// the second it leaves, including both.
pub data Move { action: Action, from: Size, to: Size, enters: Int, leaves: Int }

// Between two moves, the loader waits at the place that they share.
pub data Journey { moves: List<Move> }

// It has a journey for each of the mine's loaders, in the same order.
pub data Timetable { journeys: List<Journey> }

pub fn Move.through(step: Step, enters: Int) -> Move {
  Move { action: step.action, from: step.from, to: step.to, enters, leaves: enters + step.seconds }
}

// A loader that starts at its destination has arrived as soon as it's ready.
pub fn Journey.arrival(self, loader: Loader) -> Int {
  if @moves.last() is some(move) { move.leaves } else { loader.ready }
}

// Each loader leaves at its departure, and follows its whole route without a pause.
pub fn Timetable.nonstop(routes: [Route], departures: [Int]) -> Timetable {
  var journeys = List<Journey>()
  for index, route in routes {
    var moves = List<Move>(), now = departures[index]
    for step in route.steps {
      moves.push(Move.through(step, now))
      now += step.seconds
    }

    journeys.push(Journey { moves })
  }

  Timetable { journeys }
}

// Each trip, loading and tipping begins at its departure, and runs to its end without a pause.
pub fn Timetable.in_stages(routes: [Route], departures: [List<Int>]) -> Timetable {
  claim rules.runs_nonstop(result, departures)

  var journeys = List<Journey>()
  for index, route in routes {
    journeys.push(Journey.in_stages(route.steps, departures[index]))
  }

  Timetable { journeys }
}

fn Journey.in_stages(steps: [Step], departures: [Int]) -> Journey {
  claim rules.is_nonstop(result.moves, departures)

  var moves = List<Move>(), work_done = 0
  for step in steps {
    invariant work_done == rules.work_in(moves) and rules.is_nonstop(moves, departures)

    enters = if step.action.is_work() {
      departures[2 * work_done + 1]
    } else if moves.last() is some(last) and not last.action.is_work() {
      last.leaves
    } else {
      departures[2 * work_done]
    }

    moves.push(Move.through(step, enters))
    if step.action.is_work() { work_done += 1 }
  }

  Journey { moves }
}

pub fn Timetable.arrival(self, mine: Mine, loader: Size) -> Int {
  claim rules.arrives_by(mine, self, loader, result)
  claim not rules.arrives_by(mine, self, loader, result - 1)

  @journeys[loader].arrival(mine.loaders[loader])
}

// Returns when the last load arrives, or 0 if there are none.
pub fn Timetable.last_arrival(self, mine: Mine) -> Int {
  claim result >= 0 and rules.all_arrive_by(mine, self, result)
  claim result == 0 or not rules.all_arrive_by(mine, self, result - 1)

  var last = 0
  for index, journey in @journeys {
    loader = mine.loaders[index]
    if not loader.is_parked() { last = max(last, journey.arrival(loader)) }
  }

  last
}
