import ./old_dispatch { OldDispatch }
import ./replay { replay }
import ./running_order
import ./samples { legs_of, one_bay, random_mine, with_shifts }

// Nobody gives way to a parked loader, so that gets the plain beam.
fn propose_for(legs: Legs, loader: Size, favour: Favour, width: Size) -> Proposal {
  right = RightOfWay.of(legs, loader, 1000) else return beam.propose(legs, width)
  favour.propose(legs, right, width)
}

type SomeLoaders = Int where 0 <= it <= 12

test "the others fit in around a loader that has right of way" {
  (loader, starts) = each<(Size, List<Int>)>((0, [0, 90, 10, 91]), (1, [161, 251, 10, 70]))
  legs = legs_of(one_bay())
  expect propose_for(legs, loader, clear_way, 4).starts == starts
}

test "a loader with right of way never waits, and the plan is safe and has no slack" (
  seed: u64,
  others: SomeLoaders,
  pick: u8,
) {
  mine = with_shifts(random_mine(seed, 8, others + 1), seed, 3)
  routes = OldDispatch.find_routes(mine)
  loader = pick % mine.loaders.size
  legs = legs_of(mine)
  starts = propose_for(legs, loader, clear_way, each(1, 5)).starts
  replay(mine, routes, legs.timetable(starts))
  expect running_order.close_up(legs, starts) == starts
  expect legs.timetable(starts).arrival(mine, loader)
    == mine.loaders[loader].ready + routes[loader].steps.sum(step => step.seconds)
}

test "with any favour, its plan is safe and has no slack" (seed: u64, favour: Favour, pick: u8) {
  mine = with_shifts(random_mine(seed, 8, each(2, 6)), seed, 3)
  routes = OldDispatch.find_routes(mine)
  legs = legs_of(mine)
  starts = propose_for(legs, pick % mine.loaders.size, favour, each(1, 5)).starts
  replay(mine, routes, legs.timetable(starts))
  expect running_order.close_up(legs, starts) == starts
}

test "with no favour, it plans as if nobody had right of way" (seed: u64) {
  mine = with_shifts(random_mine(seed, 8, 5), seed, 3)
  legs = legs_of(mine)
  expect propose_for(legs, 1, :nothing, 1) == beam.propose(legs, 1)
}
