// The rules of NOTES.md, stated for proofs. Nothing here runs: replay.stet has the code that's
// proved to agree with it.
import ./mine { Loader, Mine, Shift, Spot }
import ./old_dispatch { Route, Step }
import ./timetable { Move, Timetable }

// Every loader drives from its start to its destination, by its route, and no faster than it can.
// On the way, it loads and tips all that it should.
pub spec fn delivers_everyone(mine: Mine, routes: [Route], timetable: Timetable) -> Bool {
  routes.size == mine.loaders.size
    and timetable.journeys.size == mine.loaders.size
    and every i in 0..mine.loaders.size {
      moves = timetable.journeys[i].moves
      completes_journey(mine, mine.loaders[i], routes[i].steps, moves)
        and does_its_work(mine.loaders[i], moves)
        and every j in 0..moves.size {
          keeps_to_speed(mine, speed(mine.loaders[i], is_loaded(moves, j)), moves[j])
        }
    }
}

pub spec fn completes_journey(mine: Mine, loader: Loader, steps: [Step], moves: [Move]) -> Bool {
  start = if loader.shift is some(shift) { shift.start } else { loader.from }
  is_station(mine, start)
    and is_station(mine, loader.from)
    and is_station(mine, loader.to)
    and moves.size == steps.size
    and (every i in 0..moves.size { is_step(mine, steps[i], moves[i]) })
    and (every i in 1..moves.size { carries_on(mine, moves[i - 1], moves[i]) })
    and if moves.size == 0 {
      start == loader.to
    } else {
      moves[0].from == start
        and moves[0].enters >= loader.ready
        and moves[moves.size - 1].to == loader.to
    }
}

// Nobody is counted before its first move or after its last, so both have to be at a station.
pub spec fn is_station(mine: Mine, place: Size) -> Bool {
  place < mine.places.size and mine.places[place].kind is :station
}

// The move is the route's step, and takes the step's time. It goes through a real section, or else
// stays where it is.
pub spec fn is_step(mine: Mine, step: Step, move: Move) -> Bool {
  (move.action, move.from, move.to) == (step.action, step.from, step.to)
    and move.leaves - move.enters == step.seconds
    and if move.action is :drive(index) {
      if index >= mine.sections.size { return false }
      section = mine.sections[index]
      (move.from, move.to) == (section.from, section.to)
        or (move.from, move.to) == (section.to, section.from)
    } else {
      move.from == move.to
    }
}

// The loader loads and tips by turns, each at its own station and in its full time, and stops when
// it has tipped its last load. Without a shift, it does neither.
pub spec fn does_its_work(loader: Loader, moves: [Move]) -> Bool {
  shift = loader.shift else return work_in(moves) == 0
  work_in(moves) == 2 * shift.loads
    and moves.size > 0
    and moves[moves.size - 1].action is :tip
    and every i in 0..moves.size { is_due(loader, shift, is_loaded(moves, i), moves[i]) }
}

pub spec fn is_due(loader: Loader, shift: Shift, has_load: Bool, move: Move) -> Bool {
  seconds = move.leaves - move.enters
  match move.action {
    :drive(_) => true
    :load => not has_load and move.from == loader.from and seconds == shift.load_seconds
    :tip => has_load and move.from == loader.to and seconds == shift.tip_seconds
  }
}

// Counts the loadings and the tippings.
pub spec fn work_in(moves: [Move]) -> Int { moves.count(move => move.action is :load | :tip) }

// Says whether the loader has a load as it begins move i.
pub spec fn is_loaded(moves: [Move], i: Int) -> Bool {
  require 0 <= i <= moves.size

  work_in(moves[..i]) % 2 == 1
}

pub spec fn speed(loader: Loader, has_load: Bool) -> Int {
  if loader.shift is some(shift) and not has_load { shift.empty_kmh } else { loader.kmh }
}

// At this speed, a loader can cover the section in the move's time. A km/h is 1,000 m in 3,600 s.
pub spec fn keeps_to_speed(mine: Mine, kmh: Int, move: Move) -> Bool {
  :drive(section) = move.action else return true
  section < mine.sections.size
    and (move.leaves - move.enters) * kmh * 1000 >= mine.sections[section].metres * 3600
}

// The next move begins where the last one ended: at once, or after a wait in a bay or a station.
pub spec fn carries_on(mine: Mine, last: Move, next: Move) -> Bool {
  last.to == next.from
    and next.from < mine.places.size
    and (last.leaves == next.enters
      or (last.leaves < next.enters and mine.places[next.from].kind is :bay(_) | :station))
}

// No section ever has two loaders in it.
pub spec fn keeps_sections_single(mine: Mine, timetable: Timetable) -> Bool {
  every section in 0..mine.sections.size { never_over(timetable, :section(section), 1) }
}

// No junction, and no bay's mouth, ever has two loaders passing it.
pub spec fn keeps_mouths_single(mine: Mine, timetable: Timetable) -> Bool {
  every place in 0..mine.places.size {
    if mine.places[place].kind is not :station { never_over(timetable, :mouth(place), 1) }
  }
}

// No station ever has two loaders loading or tipping at it.
pub spec fn keeps_stations_single(mine: Mine, timetable: Timetable) -> Bool {
  every place in 0..mine.places.size {
    if mine.places[place].kind is :station { never_over(timetable, :station(place), 1) }
  }
}

// No bay ever holds more than it can.
pub spec fn fits_in_bays(mine: Mine, timetable: Timetable) -> Bool {
  every place in 0..mine.places.size {
    if mine.places[place].kind is :bay(holds) { never_over(timetable, :bay(place), holds) }
  }
}

pub spec fn is_safe(mine: Mine, routes: [Route], timetable: Timetable) -> Bool {
  delivers_everyone(mine, routes, timetable)
    and keeps_sections_single(mine, timetable)
    and keeps_mouths_single(mine, timetable)
    and keeps_stations_single(mine, timetable)
    and fits_in_bays(mine, timetable)
}

pub spec fn never_over(timetable: Timetable, spot: Spot, room: Int) -> Bool {
  every second: Int { headcount(timetable, spot, second) <= room }
}

pub spec fn headcount(timetable: Timetable, spot: Spot, second: Int) -> Int {
  timetable.journeys.count(journey => is_at(journey.moves, spot, second))
}

pub spec fn is_at(moves: [Move], spot: Spot, second: Int) -> Bool {
  any i in 0..moves.size { move_is_at(moves, i, spot, second) }
}

// Says whether move i, or the wait before it, puts the loader at the spot in that second.
pub spec fn move_is_at(moves: [Move], i: Int, spot: Spot, second: Int) -> Bool {
  require 0 <= i < moves.size

  move = moves[i]
  match spot {
    :section(section) => move.action == :drive(section) and move.enters <= second <= move.leaves
    :mouth(place) =>
      (move.from == place and second == move.enters) or (move.to == place and second == move.leaves)
    :bay(place) => i > 0
      and move.from == place
      and moves[i - 1].leaves < move.enters
      and moves[i - 1].leaves <= second <= move.enters
    :station(place) =>
      move.action is :load | :tip and move.from == place and move.enters <= second <= move.leaves
  }
}

// Each trip, loading and tipping begins in the second that it was given, and no trip has a stop.
pub spec fn runs_nonstop(timetable: Timetable, departures: [List<Int>]) -> Bool {
  timetable.journeys.size <= departures.size and every i in 0..timetable.journeys.size {
    is_nonstop(timetable.journeys[i].moves, departures[i])
  }
}

// A loader's stages are a trip and a piece of work by turns.
pub spec fn is_nonstop(moves: [Move], departures: [Int]) -> Bool {
  every i in 0..moves.size {
    if moves[i].action is :drive(_) and i > 0 and moves[i - 1].action is :drive(_) {
      moves[i].enters == moves[i - 1].leaves
    } else {
      stage = 2 * work_in(moves[..i]) + if moves[i].action is :drive(_) { 0 } else { 1 }
      stage < departures.size and moves[i].enters == departures[stage]
    }
  }
}

// Whenever every load has arrived in the old plan, every load has arrived in the new one.
pub spec fn is_no_later(mine: Mine, new_plan: Timetable, old_plan: Timetable) -> Bool {
  every second: Int {
    if second >= 0 and all_arrive_by(mine, old_plan, second) {
      all_arrive_by(mine, new_plan, second)
    }
  }
}

// Whenever the loader that goes first has arrived in the old plan, it has arrived in the new one.
pub spec fn first_is_no_later(
  mine: Mine,
  first: Size?,
  new_plan: Timetable,
  old_plan: Timetable,
) -> Bool {
  loader = first else return true
  every second: Int {
    if arrives_by(mine, old_plan, loader, second) { arrives_by(mine, new_plan, loader, second) }
  }
}

pub spec fn arrives_by(mine: Mine, timetable: Timetable, loader: Size, second: Int) -> Bool {
  if loader >= mine.loaders.size or loader >= timetable.journeys.size { return false }
  moves = timetable.journeys[loader].moves
  if moves.size == 0 {
    mine.loaders[loader].ready <= second
  } else {
    moves[moves.size - 1].leaves <= second
  }
}

// A loader carries a load if it has a shift, or somewhere else to go.
pub spec fn all_arrive_by(mine: Mine, timetable: Timetable, second: Int) -> Bool {
  timetable.journeys.size <= mine.loaders.size and every i in 0..timetable.journeys.size {
    loader = mine.loaders[i]
    if loader.shift is not none or loader.from != loader.to {
      arrives_by(mine, timetable, i, second)
    }
  }
}
