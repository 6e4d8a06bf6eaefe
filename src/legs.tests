import ./old_dispatch { OldDispatch }
import ./samples { crossroads, random_mine }

fn legs_of(mine: Mine) -> Legs { Legs.of(mine, OldDispatch.find_routes(mine)) }

test "a leg runs on through a junction, and holds it for one second" {
  legs = legs_of(crossroads(:junction))
  expect legs.all.map(leg => (leg.loader, leg.seconds)) == [(0, 20), (1, 20)]
  expect legs.all[0].holds.map(hold => (hold.resource, hold.first, hold.last))
    == [(0, 0, 10), (8, 10, 10), (1, 10, 20)]
}

test "a leg ends at a bay or a station" {
  expect legs_of(crossroads(:bay(2))).bays.values() == [Bay { room: 2, arriving_legs: [0, 2] }]
  expect legs_of(crossroads(:station)).all.map(leg => leg.holds.size) == [1, 1, 1, 1]
}

test "a timetable can be turned into starts and back" (seed: u64) {
  mine = random_mine(seed, 8, 5)
  routes = OldDispatch.find_routes(mine)
  timetable = Timetable.in_stages(routes, OldDispatch.reserve_routes(mine, routes))
  legs = Legs.of(mine, routes)
  expect legs.timetable(legs.starts_in(timetable)) == timetable
}
