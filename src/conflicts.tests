import ./mine { Mine }
import ./old_dispatch { OldDispatch }
import ./replay { replay }
import ./samples { crossroads }

// Two loaders cross at a bay for one, and each of their four legs takes a second.
fn small_crossroads() -> Mine {
  var mine = crossroads(:bay(1))
  for edit section in mine.sections { section.metres = 10 }
  mine
}

// Every way to start the four legs within the first few seconds.
fn all_starts() -> List<List<Int>> {
  var trips = List<List<Int>>()
  for first in 0..6 {
    for second in first + 1..7 { trips.push([first, second]) }
  }

  trips.flat_map(one => trips.map(other => one + other))
}

test "a conflict is found just when a replay fails, and its choices leave out no safe plan" {
  mine = small_crossroads()
  routes = OldDispatch.find_routes(mine)
  legs = Legs.of(mine, routes)
  safe_plans = all_starts().filter(starts => {
    replay(mine, routes, legs.timetable(starts)) catch _ { return false }
    true
  })

  for starts in all_starts() {
    found = find(legs, starts, [0, 1])
    expect (found is none) == safe_plans.has(starts)
    conflict = found else continue
    expect not conflict.choices.any(choice => choice.is_met(starts))
    for safe in safe_plans { expect conflict.choices.any(choice => choice.is_met(safe)) }
  }
}
