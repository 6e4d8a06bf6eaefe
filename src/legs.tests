import ./samples { crossroads, legs_of, old_plan, one_bay_shift, random_mine, with_shifts }

fn holds_of(legs: Legs, leg: Size) -> List<(Spot, Int, Int)> {
  legs.all[leg].holds.map(hold => (legs.resources.keys()[hold.resource], hold.first, hold.last))
}

test "a leg runs on through a junction, and holds it for one second" {
  legs = legs_of(crossroads(:junction))
  expect legs.all.map(leg => (Int(leg.mover), leg.seconds)) == [(0, 20), (1, 20)]
  expect holds_of(legs, 0) == [(:section(0), 0, 10), (:mouth(4), 10, 10), (:section(1), 10, 20)]
}

test "a loading or a tipping is a leg of its own, which holds its station" {
  legs = legs_of(one_bay_shift())
  expect legs.all[..4].map(leg => leg.seconds) == [40, 90, 60, 15]
  expect holds_of(legs, 0) == [(:station(0), 0, 40)]
  expect holds_of(legs, 3) == [(:station(1), 0, 15)]
}

test "a leg ends at a bay or a station" {
  expect legs_of(crossroads(:bay(2))).bays.values() == [Bay { room: 2, arriving_legs: [0, 2] }]
  expect legs_of(crossroads(:station)).all.map(leg => leg.holds.size) == [1, 1, 1, 1]
}

test "a timetable can be turned into starts and back" (seed: u64) {
  mine = each(random_mine(seed, 8, 5), with_shifts(random_mine(seed, 8, 5), seed, 3))
  (timetable, legs) = (old_plan(mine), legs_of(mine))
  expect legs.timetable(legs.starts_in(timetable)) == timetable
}
