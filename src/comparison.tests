import ./samples { one_bay }

// Offers a nonstop plan in place of the search's. The old plan's departures are 0 and 151.
fn offer(departures: [Int]) -> Comparison {
  routes = OldDispatch.find_routes(one_bay())
  old_plan = Timetable.nonstop(routes, [0, 151])
  replay(one_bay(), routes, old_plan)
  found = search.Found { timetable: Timetable.nonstop(routes, departures), is_best: false }
  Comparison.accept(one_bay(), routes, old_plan, found)
}

test "a new plan may tie with the old one, but can't be a second later" {
  expect offer([0, 151]).new_plan.last_arrival(one_bay()) == 301
  expect offer([0, 152]) fails Rejected.later_than_old
}

test "a new plan that's quick but unsafe is rejected" {
  expect offer([0, 10]) fails Rejected.new_plan(:crowded(:section(0), 70))
}

test "an old plan that leaves a loader out is rejected" {
  OldDispatch.reserve_routes.answer_next([[0]])
  expect Comparison.plan(one_bay(), 100) fails Rejected.old_plan(:wrong_loader_count)
}
