import ./old_dispatch { OldDispatch }
import ./replay { replay }
import ./samples { legs_of, old_plan, one_bay, random_mine }
import ./search

test "a kept loader moves up into the gap that a freed one leaves" {
  legs = legs_of(one_bay())
  expect keep(legs, [0, 90, 500, 560], []).starts == [0, 90, 151, 211]
  expect keep(legs, [0, 90, 500, 560], [Mover(0)]).starts == [0, 90, 10, 70]
}

test "kept loaders have no conflicts with each other, and are no later" (seed: u64) {
  var mine = random_mine(seed, 8, 8), routes = OldDispatch.find_routes(mine)
  legs = legs_of(mine)
  before = legs.starts_in(search.improve(mine, routes, old_plan(mine), 500).timetable)
  freed: List<Mover> = if legs.mover_of(7) is some(last) { [last] } else { [] }
  after = keep(legs, before, freed).starts
  for leg, start in after { expect start <= before[leg] }

  var timetable = legs.timetable(after)
  mine.loaders.truncate(7)
  routes.truncate(7)
  timetable.journeys.truncate(7)
  replay(mine, routes, timetable)
}

test "closing up lets a loader drive on to a bay, and wait there" {
  legs = legs_of(one_bay())
  expect close_up(legs, [0, 90, 10, 500]) == [0, 90, 10, 91]
  expect close_up(legs, [300, 390, 10, 70]) == [161, 251, 10, 70]
}

// L1 and L3 come from the face, and L2 waits in the bay for both.
test "closing up keeps a loader back if it would have to wait in a full bay" {
  var mine = one_bay()
  mine.loaders.push(mine.loaders[0])
  mine.sections[1].metres = 600
  legs = legs_of(mine)
  expect close_up(legs, [200, 290, 10, 900, 600, 690]) == [101, 191, 10, 373, 282, 372]
}
