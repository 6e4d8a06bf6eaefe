import ./old_dispatch { Heading, OldDispatch }
import ./samples { one_bay, one_bay_shift }
import ./timetable { Move }

expect clock(0) == "0:00:00"
expect clock(3599) == "0:59:59"
expect clock(90_061) == "25:01:01"

// L2 reaches the bay at 0:01:10, and waits there until `until`. L1 goes by at 0:01:30.
fn with_wait(until: Int) -> Text {
  routes = OldDispatch.find_routes(one_bay())
  var timetable = Timetable.nonstop(routes, [0, 10])
  timetable.journeys[1].moves[1] = Move.through(routes[1].steps[1], until)
  movements(one_bay(), timetable)
}

test "a wait in a bay names whoever goes by during it" {
  expect with_wait(91).contains("0:01:10  0:01:31  waits in bay, passed by L1\n")
  expect with_wait(80).contains("0:01:10  0:01:20  waits in bay\n")
}

test "a loader that goes by again and again is named once" {
  routes = OldDispatch.find_routes(one_bay_shift())
  var timetable = Timetable.nonstop(routes, [0, 10])
  timetable.journeys[1].moves[1] = Move.through(routes[1].steps[1], 600)
  expect movements(one_bay_shift(), timetable).contains("0:10:00  waits in bay, passed by L1\n")
}

test "a loader with nowhere to go still has a row" {
  var mine = one_bay()
  mine.loaders[1].to = mine.loaders[1].from
  text = movements(mine, Timetable.nonstop(OldDispatch.find_routes(mine), [0, 10]))
  expect text.ends_with("L2      0:00:10  0:00:10  is already at tip\n")
}

test "a violation is told by name" {
  expect violation(one_bay(), :broken_journey(1)) == "L2 can't make its trip as planned"
  expect violation(one_bay(), :crowded(:mouth(2), 61)) == "two loaders pass bay at 0:01:01"
  expect violation(one_bay(), :crowded(:bay(2), 61)) == "bay is overfull at 0:01:01"
  expect violation(one_bay(), :crowded(:station(1), 61))
    == "two loaders load or tip at tip at 0:01:01"
}

test "a rejection says which plan was at fault" {
  expect rejection(one_bay(), :new_plan(:wrong_loader_count))
    == "the new plan failed its replay: it doesn't have one trip for each loader"
  expect rejection(one_bay(), :later_than_old) == "the new plan finishes later than the old one"
  expect rejection(one_bay(), :first_is_later(1))
    == "the new plan brings L2 in later than the old one"
}

test "a trip with no route is told by its ends" {
  var mine = one_bay_shift()
  if edit mine.loaders[0].shift is some(shift) { shift.start = 2 }
  (trip, ends) = each<(Heading, Text)>(
    (:from_start, "bay to face"),
    (:outward, "face to tip"),
    (:back, "tip to face"),
  )
  expect no_route(mine, NoRoute { loader: 0, trip }) == "L1 has no route from {ends}"
}
