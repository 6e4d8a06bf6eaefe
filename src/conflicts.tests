import random
import ./beam
import ./mine { Loader, Mine, Place, Section }
import ./old_dispatch { OldDispatch, Route }
import ./replay { replay }
import ./samples { crossroads, legs_of, random_mine, with_shifts }
import ./timetable { Timetable }

// Two loaders cross at a bay for one, and each of their four legs takes a second.
fn small_crossroads() -> Mine {
  var mine = crossroads(:bay(1))
  for edit section in mine.sections { section.metres = 10 }
  mine
}

// A third loader crosses by two more sections, and the bay holds two.
fn three_way_crossroads() -> Mine {
  var mine = small_crossroads()
  mine.places[4].kind = :bay(2)
  for name in ["up", "down"] {
    mine.sections.push(Section { from: mine.places.size, to: 4, metres: 10 })
    mine.places.push(Place { name, kind: :station })
  }

  mine.loaders.push(Loader { name: "L3", from: 5, to: 6, kmh: 36, ready: 0 })
  mine
}

// Every way to start each loader's two legs within the first few seconds.
fn all_starts(loaders: Size) -> List<List<Int>> {
  var trips = List<List<Int>>(), plans: List<List<Int>> = [[]]
  for first in 0..6 {
    for second in first + 1..7 { trips.push([first, second]) }
  }

  for _ in 0..loaders {
    plans = plans.flat_map(plan => trips.map(trip => plan + trip))
  }

  plans
}

test "a conflict is found just when a replay fails, and its choices leave out no safe plan" {
  mine = each(small_crossroads(), three_way_crossroads())
  is_by_time = each(false, true)
  routes = OldDispatch.find_routes(mine)
  legs = legs_of(mine)
  var safe_plans = List<List<Int>>(), conflicts = Set<Conflict>()
  for starts in all_starts(mine.loaders.size) {
    is_safe = passes_replay(mine, routes, legs.timetable(starts))
    found = if is_by_time { earliest(legs, starts) } else { find(legs, starts, legs.movers()) }
    expect (found is none) == is_safe
    if found is some(conflict) {
      expect not conflict.choices.any(choice => choice.is_met(starts))
      conflicts.add(conflict)
    } else {
      safe_plans.push(starts)
    }
  }

  // A clash has two choices, so one with more is an overfull bay.
  expect conflicts.any(conflict => conflict.choices.size > 2)
  for conflict in conflicts {
    for safe in safe_plans { expect conflict.choices.any(choice => choice.is_met(safe)) }
  }
}

test "in a shift, a conflict is found just when a replay fails" (seed: u64) {
  mine = with_shifts(random_mine(seed, 4, 3), seed, 2)
  routes = OldDispatch.find_routes(mine)
  legs = legs_of(mine)

  // From a safe plan, it delays the rest of someone's shift again and again.
  var starts = beam.propose(legs, 1).starts, rng = random.new(seed)
  for _ in 0..10 {
    expect (earliest(legs, starts) is none) == passes_replay(mine, routes, legs.timetable(starts))
    itinerary = rng.choice(legs.itineraries) else return
    for leg in rng.between(itinerary.first_leg, itinerary.end_leg)..itinerary.end_leg {
      starts[leg] += 1
    }
  }
}

fn passes_replay(mine: Mine, routes: [Route], timetable: Timetable) -> Bool {
  replay(mine, routes, timetable) catch _ { return false }
  true
}
