// The old plan and the new one, side by side. Neither the Rust module nor the search is proved, so
// both plans are replayed here, and the claims say that no Comparison can skip that.
import ./mine { Mine }
import ./old_dispatch { NoRoute, OldDispatch, Route }
import ./replay { Violation, check_journeys, replay }
import ./rules
import ./search
import ./timetable { Timetable }

pub type Comparison {
  pub readonly mine: Mine,
  pub readonly first: Size?,  // the loader that has right of way
  routes: List<Route>,
  pub readonly old_plan: Timetable,
  pub readonly new_plan: Timetable,
  pub readonly is_best: Bool,
}
  claim rules.is_safe(@mine, @routes, @old_plan)
  claim rules.is_safe(@mine, @routes, @new_plan)
  claim rules.is_no_later(@mine, @new_plan, @old_plan)
  claim rules.first_is_no_later(@mine, @first, @new_plan, @old_plan)

// Only a bug in the Rust module or the search can cause one of these.
pub type Rejected =
  | old_plan(Violation)
  | times_too_large
  | new_plan(Violation)
  | later_than_old
  | first_is_later(loader: Size)

// The search adds up travel times, and this leaves it room to do that in an Int.
const max_seconds = 1 << 60

pub fn Comparison.plan(mine: Mine, max_branches: Size, first: Size? = none) -> Comparison {
  claim if succeeds { result.mine == mine and result.first == first }

  // The routes and the old plan are the old module's own answers for this mine.
  claim if succeeds {
    any OldDispatch.find_routes(asked) returned found { asked == mine and found == result.routes }
  }

  claim if succeeds {
    any OldDispatch.reserve_routes(asked, given) returned seconds {
      asked == mine and given == result.routes and rules.runs_nonstop(result.old_plan, seconds)
    }
  }

  routes = OldDispatch.find_routes(mine) catch no_route {
    if no_route.loader >= mine.loaders.size { fail Rejected.old_plan(:wrong_loader_count) }
    fail no_route
  }

  // The old module takes the routes on trust, so they're checked before it gets them back.
  check_routes(mine, routes)
  old_plan = lay_out(routes, OldDispatch.reserve_routes(mine, routes))
  replay(mine, routes, old_plan) catch violation { fail Rejected.old_plan(violation) }
  found = search.improve(mine, routes, old_plan, max_branches, first)
  Comparison.accept(mine, first, routes, old_plan, found)
}

fn check_routes(mine: Mine, routes: [Route]) {
  if routes.size != mine.loaders.size { fail Rejected.old_plan(:wrong_loader_count) }
  seconds = routes.sum(route => route.steps.sum(step => i128(step.seconds).abs()))
  if seconds > max_seconds { fail Rejected.times_too_large }

  unhindered = Timetable.nonstop(routes, mine.loaders.map(loader => Int(loader.ready)))
  check_journeys(mine, routes, unhindered) catch violation { fail Rejected.old_plan(violation) }
}

// Makes a timetable from departures that nothing has checked yet.
fn lay_out(routes: [Route], departures: [List<Int>]) -> Timetable {
  claim if succeeds { rules.runs_nonstop(result, departures) }

  if departures.size != routes.size { fail Rejected.old_plan(:wrong_loader_count) }
  for loader, seconds in departures {
    stages = max(2 * routes[loader].steps.count(step => step.action.is_work()), 1)
    if seconds.size != stages { fail Rejected.old_plan(:broken_journey(loader)) }
    if seconds.any(second => second > max_seconds) { fail Rejected.times_too_large }
  }

  Timetable.in_stages(routes, departures)
}

fn Comparison.accept(
  mine: Mine,
  first: Size?,
  routes: [Route],
  old_plan: Timetable,
  found: search.Found,
) -> Comparison {
  proved require rules.is_safe(mine, routes, old_plan)
  claim succeeds
    == (rules.is_safe(mine, routes, found.timetable)
      and rules.is_no_later(mine, found.timetable, old_plan)
      and rules.first_is_no_later(mine, first, found.timetable, old_plan))
  claim if succeeds {
    result.mine == mine and result.routes == routes and result.old_plan == old_plan
  }

  claim if succeeds {
    result.new_plan == found.timetable and result.is_best == found.is_best and result.first == first
  }

  new_plan = found.timetable
  replay(mine, routes, new_plan) catch violation { fail Rejected.new_plan(violation) }
  if new_plan.last_arrival(mine) > old_plan.last_arrival(mine) { fail Rejected.later_than_old }
  if first is some(loader) and new_plan.arrival(mine, loader) > old_plan.arrival(mine, loader) {
    fail Rejected.first_is_later(loader)
  }

  Comparison { mine, first, routes, old_plan, new_plan, is_best: found.is_best }
}
