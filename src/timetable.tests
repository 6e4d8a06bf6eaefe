import ./old_dispatch { OldDispatch }
import ./samples { one_bay, one_bay_shift }

test "a nonstop journey enters each section as it leaves the one before" {
  timetable = Timetable.nonstop(OldDispatch.find_routes(one_bay()), [200, 10])
  expect timetable.journeys[0].moves == [
    Move { action: :drive(0), from: 0, to: 2, enters: 200, leaves: 290 },
    Move { action: :drive(1), from: 2, to: 1, enters: 290, leaves: 350 },
  ]
  expect timetable.last_arrival(one_bay()) == 350
}

test "each stage of a shift begins at its own departure" {
  routes = OldDispatch.find_routes(one_bay_shift())
  timetable = Timetable.in_stages(routes, [[0, 5, 100, 300, 400, 600, 700, 900], [1000]])
  expect timetable.journeys.map(journey => journey.moves.map(move => move.enters))
    == [[5, 100, 190, 300, 400, 440, 600, 700, 790, 900], [1000, 1060]]
  expect timetable.journeys[0].arrival(one_bay_shift().loaders[0]) == 915
}

test "a loader with nowhere to go arrives when it's ready, but isn't the last load" {
  var mine = one_bay()
  mine.loaders[1].to = mine.loaders[1].from
  mine.loaders[1].ready = 999
  timetable = Timetable.nonstop(OldDispatch.find_routes(mine), [0, 999])
  expect timetable.arrival(mine, 1) == 999 and timetable.last_arrival(mine) == 150
}
