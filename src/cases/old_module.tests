// What the command does if the old Rust module's answers are wrong.
import ../main { complains, run_on }
import ../mine_file
import ../old_dispatch { Action, NoRoute, OldDispatch, Route, Step }
import ./files { one_bay }

with main

fn one_bay_routes() -> List<Route> { OldDispatch.find_routes(mine_file.parse(one_bay)) }

// One thing that the old module might say in place of its real answer. The steps are L1's.
type Slip =
  | no_route(loader: Size)
  | route_count(u8)
  | step_count(u8)
  | last_step(action: Action, from: Size, to: Size)
  | last_seconds(Int)
  | departure_count(u8)
  | stage_count(u8)
  | second_departure(Int)

// Sets up the slip, and returns true if the old plan is a sound one all the same.
fn make_slip(slip: Slip) -> Bool {
  var routes = one_bay_routes()
  real = routes[0].steps[1]
  is_sound = match slip {
    :no_route(loader) => {
      OldDispatch.find_routes.answer_next(NoRoute { loader })
      return false
    }
    :route_count(count) => {
      routes = List.filled_by(count, i => routes[i % 2])
      count == 2
    }
    :step_count(count) => {
      routes[0].steps = List.filled_by(count, i => routes[0].steps[i % 2])
      count == 2
    }
    :last_step(action, from, to) => {
      routes[0].steps[1] = Step { ..real, action, from, to }
      routes[0].steps[1] == real
    }
    :last_seconds(seconds) => {
      routes[0].steps[1].seconds = seconds
      60 <= seconds <= (1 << 60) - 240  // The other three steps take 240 s.
    }
    :departure_count(count) => {
      OldDispatch.reserve_routes.answer_next(List.filled_by(count, i => [i * 151]))
      count == 2
    }
    :stage_count(count) => {
      OldDispatch.reserve_routes.answer_next([[0], List.filled(count, 151)])
      count == 1
    }
    :second_departure(second) => {
      OldDispatch.reserve_routes.answer_next([[0], [second]])
      151 <= second <= 1 << 60
    }
  }

  OldDispatch.find_routes.answer_next(routes)
  is_sound
}

test "an unsafe plan from the old module isn't printed" {
  OldDispatch.reserve_routes.answer_next([[0], [10]])
  expect run_on(one_bay) == 1
  expect complains(
    "the old plan failed its replay: two loaders are between face and bay at 0:01:10"
  )
}

test "a plan isn't printed if the old module's travel time is too short" {
  var routes = one_bay_routes()
  routes[0].steps[1].seconds = each(59, 0, -1)
  OldDispatch.find_routes.answer_next(routes)
  expect run_on(one_bay) == 1
  expect complains(
    "the old plan failed its replay: L1 has too little time to drive between bay and tip"
  )
}

test "the old module can't say that a loader who doesn't exist has no route" {
  OldDispatch.find_routes.answer_next(NoRoute { loader: 2 })
  expect run_on(one_bay) == 1
  expect complains("the old plan failed its replay: it doesn't have one trip for each loader")
}

test "a departure at the end of time is rejected" {
  OldDispatch.reserve_routes.answer_next([[0], [Int.max_value()]])
  expect run_on(one_bay) == 1
  expect complains("the old plan failed its replay: its times are too large to work with")
}

test "a route through a section that doesn't exist is rejected" {
  var routes = one_bay_routes()
  routes[1].steps[0].action = :drive(9)
  OldDispatch.find_routes.answer_next(routes)
  expect run_on(one_bay) == 1
  expect complains("the old plan failed its replay: L2 can't make its trip as planned")
}

test "whatever the old module answers, a sound plan is printed and any other exits with 1" (
  slip: Slip,
) {
  if make_slip(slip) {
    expect run_on(one_bay) == 0 and Log.lines.is_empty()
  } else {
    expect run_on(one_bay) == 1 and Stdout.out == "" and Log.lines.size == 1
  }
}

test "the old module's times may go up to the limit, and no further" {
  (slip, exit_code) = each(
    (Slip.last_seconds((1 << 60) - 240), 0),
    (Slip.last_seconds((1 << 60) - 239), 1),
    (Slip.last_seconds(Int.min_value()), 1),
    (Slip.second_departure(1 << 60), 0),
    (Slip.second_departure((1 << 60) + 1), 1),
    (Slip.second_departure(Int.min_value()), 1),
  )
  _ = make_slip(slip)
  expect run_on(one_bay) == exit_code
}
