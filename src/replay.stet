// Replays a timetable against the mine, whoever made it, and refuses it if it breaks a rule.
import ./mine { Loader, Mine, Positive, Spot }
import ./occupancy
import ./old_dispatch { Route, Step }
import ./rules
import ./timetable { Move, Timetable }

pub type Violation =
  | wrong_loader_count
  | broken_journey(loader: Size)
  | too_fast(loader: Size, section: Size)
  | crowded(spot: Spot, second: Int)

pub fn replay(mine: Mine, routes: [Route], timetable: Timetable) {
  claim succeeds == rules.is_safe(mine, routes, timetable)

  check_journeys(mine, routes, timetable)
  for section in 0..mine.sections.size { check_room(timetable, :section(section), 1) }
  for index, place in mine.places {
    check_room(timetable, if place.kind is :station { :station(index) } else { :mouth(index) }, 1)
    if place.kind is :bay(holds) { check_room(timetable, :bay(index), holds) }
  }
}

fn check_room(timetable: Timetable, spot: Spot, room: Size) {
  claim succeeds == rules.never_over(timetable, spot, room)

  if occupancy.crowded_second(timetable, spot, room) is some(second) {
    fail Violation.crowded(spot, second)
  }
}

// This is the part of a replay that looks at each loader alone.
pub fn check_journeys(mine: Mine, routes: [Route], timetable: Timetable) {
  claim succeeds == rules.delivers_everyone(mine, routes, timetable)

  if routes.size != mine.loaders.size or timetable.journeys.size != mine.loaders.size {
    fail Violation.wrong_loader_count
  }

  for index, loader in mine.loaders {
    moves = timetable.journeys[index].moves
    if not drives_route(mine, loader, routes[index].steps, moves) or not does_work(loader, moves) {
      fail Violation.broken_journey(index)
    }

    if first_too_fast(mine, loader, moves) is some(section) {
      fail Violation.too_fast(index, section)
    }
  }
}

fn does_work(loader: Loader, moves: [Move]) -> Bool {
  claim result == rules.does_its_work(loader, moves)

  shift = loader.shift else return not moves.any(move => move.action.is_work())
  var tipped = 0, has_load = false
  for index, move in moves {
    invariant rules.work_in(moves[..index]) == 2 * tipped + Int(has_load)
    invariant every i in 0..index {
      rules.is_due(loader, shift, rules.is_loaded(moves, i), moves[i])
    }

    match move.action {
      :drive(_) => {}
      :load => {
        if has_load or not works_at(move, loader.from, shift.load_seconds) { return false }
        has_load = true
      }
      :tip => {
        if not has_load or not works_at(move, loader.to, shift.tip_seconds) { return false }
        has_load = false
        tipped += 1
      }
    }
  }

  tipped == shift.loads and moves.last()?.action == :tip
}

fn works_at(move: Move, station: Size, seconds: Int) -> Bool {
  move.from == station and move.enters.checked_add(seconds) == move.leaves
}

// Returns the first section that the loader hasn't the time to drive.
fn first_too_fast(mine: Mine, loader: Loader, moves: [Move]) -> Size? {
  claim (result is none) == every i in 0..moves.size {
    rules.keeps_to_speed(mine, rules.speed(loader, rules.is_loaded(moves, i)), moves[i])
  }

  var has_load = false
  for index, move in moves {
    invariant has_load == rules.is_loaded(moves, index)

    if move.action is :drive(section) {
      kmh = if has_load { loader.kmh } else { loader.shift?.empty_kmh else loader.kmh }
      if is_too_fast(mine, kmh, section, move) { return section }
    } else {
      has_load = not has_load
    }
  }

  none
}

// A longer time is safe, so the old module is free to allow more than the loader needs.
fn is_too_fast(mine: Mine, kmh: Positive, section: Size, move: Move) -> Bool {
  require move.action == :drive(section)
  claim result == not rules.keeps_to_speed(mine, kmh, move)

  metres = Int(mine.sections[section].metres)
  move.leaves - move.enters < (metres * 3600).ceil_div(Int(kmh) * 1000)
}

// Follows one loader from its start, keeping track of where it is and since when.
fn drives_route(mine: Mine, loader: Loader, steps: [Step], moves: [Move]) -> Bool {
  claim result == rules.completes_journey(mine, loader, steps, moves)

  for end in [loader.start(), loader.from, loader.to] {
    if mine.places.get(end)?.kind != :station { return false }
  }

  if moves.size != steps.size { return false }
  var place = loader.start(), since = Int(loader.ready)
  for index, move in moves {
    invariant if index == 0 {
      place == loader.start() and since == loader.ready
    } else {
      place == moves[index - 1].to
        and since == moves[index - 1].leaves
        and moves[0].from == loader.start()
        and moves[0].enters >= loader.ready
    }

    if move.from != place or move.enters < since { return false }
    if not takes_step(mine, steps[index], move) { return false }
    if index > 0 {
      stop = mine.places.get(place) else return false
      if move.enters > since and stop.kind is :junction { return false }
    }

    place = move.to
    since = move.leaves
  }

  place == loader.to
}

fn takes_step(mine: Mine, step: Step, move: Move) -> Bool {
  claim result == rules.is_step(mine, step, move)

  is_possible = if step.action is :drive(index) {
    section = mine.sections.get(index) else return false
    is_forward = step.from == section.from and step.to == section.to
    is_backward = step.from == section.to and step.to == section.from
    is_forward or is_backward
  } else {
    step.from == step.to
  }

  is_possible
    and move.action == step.action
    and move.from == step.from
    and move.to == step.to
    and move.enters.checked_add(step.seconds) == move.leaves
}
