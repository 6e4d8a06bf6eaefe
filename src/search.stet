// Looks for a better plan on the same routes. Single trips, shifts and --first each have a search
// of their own, and this chooses among them.
import ./cost { RightOfWay }
import ./legs { Legs }
import ./mine { Mine }
import ./old_dispatch { Route }
import ./progress { Progress }
import ./right_of_way
import ./schedule { Schedule }
import ./shift_search
import ./timetable { Timetable }
import ./trip_search

// `is_best` means that the search ran to its end, so no plan on these routes is better.
pub data Found { timetable: Timetable, is_best: Bool }

// Returns `baseline`, which has to have passed a replay, unless it finds something better. A plan
// that brings the loader `first` in sooner is better, unless it ends later than `baseline`.
pub fn improve(
  mine: Mine,
  routes: [Route],
  baseline: Timetable,
  max_branches: Size,
  first: Size? = none,
) -> Found {
  legs = Legs.of(mine, routes)
  var progress = Progress.new(legs, legs.starts_in(baseline), max_branches)

  // Even with no branches, the tree would take a plan in which nobody meets.
  if first is not none and max_branches == 0 {
    return Found { timetable: baseline, is_best: progress.best_starts == Schedule.new(legs).starts }
  }

  deadline = baseline.last_arrival(mine)
  is_best = if first is some(loader) and RightOfWay.of(legs, loader, deadline) is some(right) {
    right_of_way.run(edit progress, right)
  } else {
    favour_nobody(edit progress)
  }

  Found { timetable: legs.timetable(progress.best_starts), is_best }
}

// Returns true if it tried everything.
pub fn favour_nobody(edit progress: Progress) -> Bool {
  if progress.legs.has_shift {
    shift_search.run(edit progress)
  } else {
    trip_search.run(edit progress)
  }
}
