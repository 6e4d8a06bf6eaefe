import ./old_dispatch { OldDispatch }
import ./samples { one_bay }

test "a nonstop journey enters each section as it leaves the one before" {
  timetable = Timetable.nonstop(OldDispatch.find_routes(one_bay()), [200, 10])
  expect timetable.journeys[0].moves == [
    Move { action: :drive(0), from: 0, to: 2, enters: 200, leaves: 290 },
    Move { action: :drive(1), from: 2, to: 1, enters: 290, leaves: 350 },
  ]
  expect timetable.last_arrival(one_bay()) == 350
}

test "a loader with nowhere to go arrives when it's ready" {
  var mine = one_bay()
  mine.loaders[1].to = mine.loaders[1].from
  mine.loaders[1].ready = 999
  expect Timetable.nonstop(OldDispatch.find_routes(mine), [0, 999]).last_arrival(mine) == 999
}
