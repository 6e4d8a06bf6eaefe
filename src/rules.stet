// The rules of NOTES.md, stated for proofs. Nothing here runs: replay.stet has the code that's
// proved to agree with it.
import ./mine { Loader, Mine, Spot }
import ./old_dispatch { Route, Step }
import ./timetable { Move, Timetable }

// Every loader drives from its start to its destination, by its route, and no faster than it can.
pub spec fn delivers_everyone(mine: Mine, routes: [Route], timetable: Timetable) -> Bool {
  routes.size == mine.loaders.size
    and timetable.journeys.size == mine.loaders.size
    and every i in 0..mine.loaders.size {
      moves = timetable.journeys[i].moves
      completes_trip(mine, mine.loaders[i], routes[i].steps, moves)
        and every move in moves { keeps_to_speed(mine, mine.loaders[i], move) }
    }
}

pub spec fn completes_trip(mine: Mine, loader: Loader, steps: [Step], moves: [Move]) -> Bool {
  is_station(mine, loader.from)
    and is_station(mine, loader.to)
    and moves.size == steps.size
    and (every i in 0..moves.size { is_drive(mine, steps[i], moves[i]) })
    and (every i in 1..moves.size { carries_on(mine, moves[i - 1], moves[i]) })
    and if moves.size == 0 {
      loader.from == loader.to
    } else {
      moves[0].from == loader.from
        and moves[0].enters >= loader.ready
        and moves[moves.size - 1].to == loader.to
    }
}

// Nobody is counted before its first move or after its last, so both have to be at a station.
pub spec fn is_station(mine: Mine, place: Size) -> Bool {
  place < mine.places.size and mine.places[place].kind is :station
}

// The move is the route's step, takes the step's time, and goes through a real section.
pub spec fn is_drive(mine: Mine, step: Step, move: Move) -> Bool {
  :drive(index) = move.action else return false
  if index >= mine.sections.size { return false }
  section = mine.sections[index]
  (move.action, move.from, move.to) == (step.action, step.from, step.to)
    and move.leaves - move.enters == step.seconds
    and ((move.from, move.to) == (section.from, section.to)
      or (move.from, move.to) == (section.to, section.from))
}

// At its speed, the loader can cover the section in the move's time. A km/h is 1,000 m in 3,600 s.
pub spec fn keeps_to_speed(mine: Mine, loader: Loader, move: Move) -> Bool {
  :drive(section) = move.action else return true
  section < mine.sections.size
    and (move.leaves - move.enters) * loader.kmh * 1000 >= mine.sections[section].metres * 3600
}

// The next move begins where the last one ended: at once, or after a wait in a bay or a station.
pub spec fn carries_on(mine: Mine, last: Move, next: Move) -> Bool {
  last.to == next.from
    and next.from < mine.places.size
    and (last.leaves == next.enters
      or (last.leaves < next.enters and mine.places[next.from].kind is :bay(_) | :station))
}

// No section ever has two loaders in it.
pub spec fn keeps_sections_single(mine: Mine, timetable: Timetable) -> Bool {
  every section in 0..mine.sections.size { never_over(timetable, :section(section), 1) }
}

// No junction, and no bay's mouth, ever has two loaders passing it.
pub spec fn keeps_mouths_single(mine: Mine, timetable: Timetable) -> Bool {
  every place in 0..mine.places.size {
    if mine.places[place].kind is not :station { never_over(timetable, :mouth(place), 1) }
  }
}

// No bay ever holds more than it can.
pub spec fn fits_in_bays(mine: Mine, timetable: Timetable) -> Bool {
  every place in 0..mine.places.size {
    if mine.places[place].kind is :bay(holds) { never_over(timetable, :bay(place), holds) }
  }
}

pub spec fn is_safe(mine: Mine, routes: [Route], timetable: Timetable) -> Bool {
  delivers_everyone(mine, routes, timetable)
    and keeps_sections_single(mine, timetable)
    and keeps_mouths_single(mine, timetable)
    and fits_in_bays(mine, timetable)
}

pub spec fn never_over(timetable: Timetable, spot: Spot, room: Int) -> Bool {
  every second: Int { headcount(timetable, spot, second) <= room }
}

pub spec fn headcount(timetable: Timetable, spot: Spot, second: Int) -> Int {
  timetable.journeys.count(journey => is_at(journey.moves, spot, second))
}

pub spec fn is_at(moves: [Move], spot: Spot, second: Int) -> Bool {
  any i in 0..moves.size { move_is_at(moves, i, spot, second) }
}

// Says whether move i, or the wait before it, puts the loader at the spot in that second.
pub spec fn move_is_at(moves: [Move], i: Int, spot: Spot, second: Int) -> Bool {
  require 0 <= i < moves.size

  move = moves[i]
  match spot {
    :section(section) => move.action == :drive(section) and move.enters <= second <= move.leaves
    :mouth(place) =>
      (move.from == place and second == move.enters) or (move.to == place and second == move.leaves)
    :bay(place) => i > 0
      and move.from == place
      and moves[i - 1].leaves < move.enters
      and moves[i - 1].leaves <= second <= move.enters
  }
}

// Each trip, loading and tipping begins in the second that it was given, and no trip has a stop.
pub spec fn runs_nonstop(timetable: Timetable, departures: [List<Int>]) -> Bool {
  timetable.journeys.size <= departures.size and every i in 0..timetable.journeys.size {
    is_nonstop(timetable.journeys[i].moves, departures[i])
  }
}

// A loader's stages are a trip and a piece of work by turns.
pub spec fn is_nonstop(moves: [Move], departures: [Int]) -> Bool {
  every i in 0..moves.size {
    if moves[i].action is :drive(_) and i > 0 and moves[i - 1].action is :drive(_) {
      moves[i].enters == moves[i - 1].leaves
    } else {
      stage = 2 * work_in(moves[..i]) + if moves[i].action is :drive(_) { 0 } else { 1 }
      stage < departures.size and moves[i].enters == departures[stage]
    }
  }
}

// Counts the loadings and the tippings.
pub spec fn work_in(moves: [Move]) -> Int { moves.count(move => move.action is :load | :tip) }

// Whenever every load has arrived in the old plan, every load has arrived in the new one.
pub spec fn is_no_later(mine: Mine, new_plan: Timetable, old_plan: Timetable) -> Bool {
  every second: Int {
    if second >= 0 and all_arrive_by(mine, old_plan, second) {
      all_arrive_by(mine, new_plan, second)
    }
  }
}

pub spec fn all_arrive_by(mine: Mine, timetable: Timetable, second: Int) -> Bool {
  timetable.journeys.size <= mine.loaders.size and every i in 0..timetable.journeys.size {
    moves = timetable.journeys[i].moves
    if moves.size == 0 {
      mine.loaders[i].ready <= second
    } else {
      moves[moves.size - 1].leaves <= second
    }
  }
}
