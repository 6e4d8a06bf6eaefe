// Looks for a better plan on the same routes, by branch and bound. Loaders start out driving as if
// they were alone. At each conflict the search tries every choice of who goes first, and drops a
// choice that deadlocks or can't beat the best plan so far.
import ./conflicts
import ./legs { Legs }
import ./mine { Mine }
import ./old_dispatch { Route }
import ./schedule { Cost, Decision, Schedule }
import ./timetable { Timetable }

// `is_best` means that the search ran to its end, so no plan on these routes is better.
pub data Found { timetable: Timetable, is_best: Bool }

type Search { best_starts: List<Int>, best_cost: Cost, branches_left: Size }

// A choice that's still to be tried, from the schedule as it was at `mark`.
data Branch { mark: Size, decision: Decision, cost: Cost }

// Returns `baseline`, which has to have passed a replay, unless it finds something better.
pub fn improve(mine: Mine, routes: [Route], baseline: Timetable, max_branches: Size) -> Found {
  legs = Legs.of(mine, routes)
  best_starts = legs.starts_in(baseline)
  var search = Search {
    best_starts,
    best_cost: Cost.of(legs, best_starts),
    branches_left: max_branches,
  }

  everyone = List.filled_by(legs.trips.size, loader => Size(loader))
  is_best = search.explore(legs, Schedule.new(legs), everyone)
  Found { timetable: legs.timetable(search.best_starts), is_best }
}

// Searches depth first, cheapest choice first. Returns false if it ran out of branches.
fn Search.explore(edit self, legs: Legs, take schedule: Schedule, loaders: [Size]) -> Bool {
  var pending = List<Branch>()
  loop {
    if conflicts.find(legs, schedule.starts, loaders) is some(conflict) {
      if @branches_left == 0 { return false }
      @branches_left -= 1
      pending.append(branches(legs, edit schedule, conflict.choices))
    } else {
      @offer(legs, schedule.starts)
    }

    branch = pop_promising(edit pending, @best_cost) else return true
    schedule.undo_to(branch.mark)
    if not schedule.decide(branch.decision) { panic("a branch was tried when it was made") }
  }
}

fn Search.offer(edit self, legs: Legs, starts: [Int]) {
  cost = Cost.of(legs, starts)
  if cost < @best_cost {
    @best_cost = cost
    @best_starts = starts
  }
}

// Returns the choices that don't deadlock, with the cheapest last.
fn branches(legs: Legs, edit schedule: Schedule, choices: [Decision]) -> List<Branch> {
  mark = schedule.mark()
  var possible = List<Branch>()
  for decision in choices {
    if schedule.decide(decision) {
      possible.push(Branch { mark, decision, cost: Cost.of(legs, schedule.starts) })
      schedule.undo_to(mark)
    }
  }

  possible.sort_with((a, b) => a.cost > b.cost)
  possible
}

fn pop_promising(edit pending: List<Branch>, best_cost: Cost) -> Branch? {
  loop {
    branch = try pending.pop()
    if branch.cost < best_cost { return branch }
  }
}
