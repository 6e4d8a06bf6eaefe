// The rules of NOTES.md, stated for proofs. Nothing here runs: replay.stet has the code that's
// proved to agree with it.
import ./mine { Loader, Mine }
import ./old_dispatch { Route, Step }
import ./timetable { Move, Timetable }

// Every loader drives from its start to its destination, by its route.
pub spec fn delivers_everyone(mine: Mine, routes: [Route], timetable: Timetable) -> Bool {
  routes.size == mine.loaders.size
    and timetable.journeys.size == mine.loaders.size
    and every i in 0..mine.loaders.size {
      completes_trip(mine, mine.loaders[i], routes[i].steps, timetable.journeys[i].moves)
    }
}

pub spec fn completes_trip(mine: Mine, loader: Loader, steps: [Step], moves: [Move]) -> Bool {
  moves.size == steps.size
    and (every i in 0..moves.size { is_drive(mine, steps[i], moves[i]) })
    and (every i in 1..moves.size { carries_on(mine, moves[i - 1], moves[i]) })
    and if moves.size == 0 {
      loader.from == loader.to
    } else {
      moves[0].from == loader.from
        and moves[0].enters >= loader.ready
        and moves[moves.size - 1].to == loader.to
    }
}

// The move is the route's step, takes the step's time, and goes through a real section.
pub spec fn is_drive(mine: Mine, step: Step, move: Move) -> Bool {
  if move.section >= mine.sections.size { return false }
  section = mine.sections[move.section]
  (move.section, move.from, move.to) == (step.section, step.from, step.to)
    and move.leaves - move.enters == step.seconds
    and ((move.from, move.to) == (section.from, section.to)
      or (move.from, move.to) == (section.to, section.from))
}

// The next move begins where the last one ended: at once, or after a wait in a bay or a station.
pub spec fn carries_on(mine: Mine, last: Move, next: Move) -> Bool {
  last.to == next.from
    and next.from < mine.places.size
    and (last.leaves == next.enters
      or (last.leaves < next.enters and mine.places[next.from].kind is :bay(_) | :station))
}
