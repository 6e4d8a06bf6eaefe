import ./old_dispatch { OldDispatch }
import ./samples { crossroads, one_bay, random_mine }
import ./timetable { Journey }

// Makes a timetable from the seconds in which each loader enters each section of its route.
fn entering_at(routes: [Route], entries: [List<Int>]) -> Timetable {
  Timetable {
    journeys: List.filled_by(entries.size, loader => Journey {
      moves: List.filled_by(
        entries[loader].size,
        at => Move.through(routes[loader].steps[at], entries[loader][at]),
      ),
    }),
  }
}

fn replay_entries(mine: Mine, entries: [List<Int>]) {
  routes = OldDispatch.find_routes(mine)
  replay(mine, routes, entering_at(routes, entries))
}

test "one loader can wait in a bay while another passes" {
  replay_entries(one_bay(), [[0, 90], [10, 91]])
}

test "two loaders can't meet in a section, or follow each other into one" {
  expect replay_entries(one_bay(), [[0, 90], [10, 70]]) fails :crowded(:section(0), 70)
  var mine = one_bay()
  mine.loaders[1] = mine.loaders[0]
  expect replay_entries(mine, [[0, 90], [90, 180]]) fails :crowded(:section(0), 90)
  replay_entries(mine, [[0, 90], [91, 181]])
}

test "two loaders can't swap sections in the same second" {
  expect replay_entries(one_bay(), [[0, 90], [30, 90]]) fails :crowded(:section(0), 90)
}

test "two loaders can cross in the same second only at a station" {
  narrow = crossroads(each(:junction, :bay(2)))
  expect replay_entries(narrow, [[0, 10], [0, 10]]) fails :crowded(:mouth(4), 10)
  replay_entries(narrow, [[0, 10], [1, 11]])
  replay_entries(crossroads(:station), [[0, 10], [0, 10]])
}

test "a bay takes as many as it holds, and no more" {
  expect replay_entries(crossroads(:bay(1)), [[0, 20], [5, 30]]) fails :crowded(:bay(4), 15)
  replay_entries(crossroads(:bay(2)), [[0, 20], [5, 30]])
  replay_entries(crossroads(:bay(1)), [[0, 20], [11, 30]])
}

test "nobody can stop at a junction" {
  var mine = one_bay()
  mine.places[2].kind = :junction
  expect replay_entries(mine, [[0, 90], [200, 261]]) fails :broken_trip(1)
}

test "a trip can't begin or end where the loader would stand uncounted" {
  var mine = one_bay()
  mine.places[each(0, 1)].kind = each(:junction, :bay(1))
  expect replay_entries(mine, [[0, 90], [10, 91]]) fails :broken_trip(0)
}

test "nobody can leave early, be in two sections, stop short or be left out" {
  expect replay_entries(one_bay(), [[200, 290], [9, 69]]) fails :broken_trip(1)
  expect replay_entries(one_bay(), [[0, 89], [200, 260]]) fails :broken_trip(0)
  expect replay_entries(one_bay(), [[0], [200, 260]]) fails :broken_trip(0)
  expect replay_entries(one_bay(), [[0, 90]]) fails :wrong_loader_count
}

test "nobody can drive faster than the old module says" {
  routes = OldDispatch.find_routes(one_bay())
  var timetable = Timetable.nonstop(routes, [0, 200])
  timetable.journeys[1].moves[1].leaves -= 1
  expect replay(one_bay(), routes, timetable) fails :broken_trip(1)
}

// The old module gives L2 this long for the 300 m from the bay to the face.
fn replay_with_time(kmh: Int, seconds: Int) {
  var mine = one_bay()
  mine.loaders[1].kmh = u32(kmh)
  var routes = OldDispatch.find_routes(mine)
  routes[1].steps[1].seconds = seconds
  replay(mine, routes, Timetable.nonstop(routes, [0, 200]))
}

test "nobody can drive faster than its own speed, whatever the old module says" {
  (kmh, enough) = each((12, 90), (7, 155), (1, 1080), (1079, 2))
  expect replay_with_time(kmh, enough - 1) fails :too_fast(1, 0)
  replay_with_time(kmh, each(enough, enough + 1, Int.max_value() / 2))
}

test "a route that goes through rock, or ends in the wrong place, is refused" {
  var routes = OldDispatch.find_routes(one_bay())
  routes[0].steps = each(
    [Step { action: :drive(0), from: 0, to: 1, seconds: 90 }],
    [Step { action: :drive(9), from: 0, to: 1, seconds: 90 }],
    [Step { action: :drive(0), from: 0, to: 2, seconds: 90 }],
  )
  expect replay(one_bay(), routes, Timetable.nonstop(routes, [0, 200])) fails :broken_trip(0)
}

test "the old plan always passes" (seed: u64) {
  mine = random_mine(seed, 8, 6)
  routes = OldDispatch.find_routes(mine)
  replay(mine, routes, Timetable.in_stages(routes, OldDispatch.reserve_routes(mine, routes)))
}
