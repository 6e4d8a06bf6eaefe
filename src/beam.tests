import ./old_dispatch { OldDispatch }
import ./replay { replay }
import ./running_order
import ./samples { legs_of, one_bay, random_mine, with_shifts }

test "a loader drives on to a bay, and waits there" {
  legs = legs_of(one_bay())
  expect propose(legs, 4) == Proposal { starts: [0, 90, 10, 91], could_widen: false }
}

type SomeLoaders = Int where 0 <= it <= 12

test "at any width, its plan is safe and has no slack" (seed: u64, loaders: SomeLoaders) {
  mine = with_shifts(random_mine(seed, 8, loaders), seed, 3)
  routes = OldDispatch.find_routes(mine)
  legs = legs_of(mine)
  starts = propose(legs, each(1, 5)).starts
  replay(mine, routes, legs.timetable(starts))
  expect running_order.close_up(legs, starts) == starts
}

test "once it says that it's wide enough, a wider one finds the same plan" (seed: u64) {
  mine = with_shifts(random_mine(seed, 5, 3), seed, 2)
  legs = legs_of(mine)
  var width = 1
  while propose(legs, width).could_widen { width += 1 }
  expect propose(legs, width) == propose(legs, 1000)
}
