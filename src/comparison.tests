import ./samples { one_bay }

// Offers a nonstop plan in place of the search's. The old plan's departures are 0 and 151.
fn offer(departures: [Int]) -> Comparison {
  routes = OldDispatch.find_routes(one_bay())
  old_plan = Timetable.nonstop(routes, [0, 151])
  replay(one_bay(), routes, old_plan)
  found = search.Found { timetable: Timetable.nonstop(routes, departures), is_best: false }
  Comparison.accept(one_bay(), none, routes, old_plan, found)
}

test "a new plan may tie with the old one, but can't be a second later" {
  expect offer([0, 151]).new_plan.last_arrival(one_bay()) == 301
  expect offer([0, 152]) fails Rejected.later_than_old
}

test "a new plan that's quick but unsafe is rejected" {
  expect offer([0, 10]) fails Rejected.new_plan(:crowded(:section(0), 70))
}

test "an old plan that leaves a loader out is rejected" {
  OldDispatch.reserve_routes.answer_next([[0]])
  expect Comparison.plan(one_bay(), 100) fails Rejected.old_plan(:wrong_loader_count)
}

// Here the old plan's departures are 10 and 200, so L1 can be later while the last load isn't.
fn offer_with_first(first: Size, departures: [Int]) -> Comparison {
  routes = OldDispatch.find_routes(one_bay())
  old_plan = Timetable.nonstop(routes, [10, 200])
  replay(one_bay(), routes, old_plan)
  found = search.Found { timetable: Timetable.nonstop(routes, departures), is_best: false }
  Comparison.accept(one_bay(), first, routes, old_plan, found)
}

test "the loader that has right of way can't be a second later, though another can" {
  expect offer_with_first(0, [10, 170]).first == 0
  expect offer_with_first(0, [11, 170]) fails Rejected.first_is_later(0)
  expect offer_with_first(1, [11, 170]).first == 1
}

test "right of way is no excuse for ending later" {
  expect offer_with_first(0, [0, 201]) fails Rejected.later_than_old
}
