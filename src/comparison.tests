import ./mine { Loader }
import ./old_dispatch { Step }
import ./samples { one_bay, random_mine, with_shifts }
import ./timetable { Journey }

// Offers a nonstop plan in place of the search's. The old plan's departures are 0 and 151.
fn offer(departures: [Int]) -> Comparison {
  routes = OldDispatch.find_routes(one_bay())
  old_plan = Timetable.nonstop(routes, [0, 151])
  replay(one_bay(), routes, old_plan)
  found = search.Found { timetable: Timetable.nonstop(routes, departures), is_best: false }
  Comparison.accept(one_bay(), none, routes, old_plan, found)
}

test "a new plan may tie with the old one, but can't be a second later" {
  expect offer([0, 151]).new_plan.last_arrival(one_bay()) == 301
  expect offer([0, 152]) fails Rejected.later_than_old
}

test "a new plan that's quick but unsafe is rejected" {
  expect offer([0, 10]) fails Rejected.new_plan(:crowded(:section(0), 70))
}

test "an old plan that leaves a loader out is rejected" {
  OldDispatch.reserve_routes.answer_next([[0]])
  expect Comparison.plan(one_bay(), 100) fails Rejected.old_plan(:wrong_loader_count)
}

// Here the old plan's departures are 10 and 200, so L1 can be later while the last load isn't.
fn offer_with_first(first: Size, departures: [Int]) -> Comparison {
  routes = OldDispatch.find_routes(one_bay())
  old_plan = Timetable.nonstop(routes, [10, 200])
  replay(one_bay(), routes, old_plan)
  found = search.Found { timetable: Timetable.nonstop(routes, departures), is_best: false }
  Comparison.accept(one_bay(), first, routes, old_plan, found)
}

test "the loader that has right of way can't be a second later, though another can" {
  expect offer_with_first(0, [10, 170]).first == 0
  expect offer_with_first(0, [11, 170]) fails Rejected.first_is_later(0)
  expect offer_with_first(1, [11, 170]).first == 1
}

test "right of way is no excuse for ending later" {
  expect offer_with_first(0, [0, 201]) fails Rejected.later_than_old
}

// Where in the file's list a parked loader goes, which station it's at, and when it's ready.
data Spare { position: u8, station: u8, ready: u32 }

test "parked loaders change nothing for the others, wherever and whenever they're parked" (
  seed: u64,
  spares: List<Spare>,
  max_branches: u8,
) {
  var mine = each(random_mine(seed, 8, 6), with_shifts(random_mine(seed, 8, 4), seed, 3))
  mine.loaders.retain(loader => loader.from != loader.to)
  var first: Size? = if each(false, true) and mine.loaders.size > 1 { 1 } else { none }
  without = Comparison.plan(mine, max_branches, first)

  var old_plan = copy without.old_plan, new_plan = copy without.new_plan
  for spare in spares {
    at = spare.position % (mine.loaders.size + 1)
    station = mine.places.size - 1 - spare.station % 3
    loader = Loader { name: "spare", from: station, to: station, kmh: 9, ready: spare.ready }
    mine.loaders.insert(at, loader)
    old_plan.journeys.insert(at, Journey { moves: [] })
    new_plan.journeys.insert(at, Journey { moves: [] })
    first = first.map(named => if at <= named { named + 1 } else { named })
  }

  found = Comparison.plan(mine, max_branches, first)
  expect (found.old_plan, found.new_plan, found.is_best) == (old_plan, new_plan, without.is_best)
  expect old_plan.last_arrival(mine) == without.old_plan.last_arrival(without.mine)
  expect new_plan.last_arrival(mine) == without.new_plan.last_arrival(without.mine)
}

test "naming a parked loader leaves the others' plan as it is with no name" (seed: u64, extra: u8) {
  var mine = each(random_mine(seed, 8, 6), with_shifts(random_mine(seed, 8, 4), seed, 3))
  station = mine.places.size - 1
  mine.loaders.insert(1, Loader { name: "spare", from: station, to: station, kmh: 9, ready: 500 })
  named = Comparison.plan(mine, Int(extra) + 1, 1)
  unnamed = Comparison.plan(mine, Int(extra) + 1)
  expect (named.new_plan, named.is_best) == (unnamed.new_plan, unnamed.is_best)
}

test "no plan is made if the old module sends a parked loader out and back" {
  var mine = one_bay()
  mine.loaders[0].to = mine.loaders[0].from
  var routes = OldDispatch.find_routes(one_bay())
  out = routes[0].steps[0]
  routes[0].steps[1] = Step { ..out, from: out.to, to: out.from }
  OldDispatch.find_routes.answer_next(routes)
  expect Comparison.plan(mine, 100) fails Rejected.new_plan(:broken_journey(0))
}
