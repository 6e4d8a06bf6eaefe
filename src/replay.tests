import ./mine { Shift }
import ./old_dispatch { OldDispatch }
import ./samples { crossroads, old_plan, one_bay, one_bay_shift, random_mine, with_shifts }
import ./timetable { Journey }

// Makes a timetable from the seconds in which each loader enters each section of its route.
fn entering_at(routes: [Route], entries: [List<Int>]) -> Timetable {
  Timetable {
    journeys: List.filled_by(entries.size, loader => Journey {
      moves: List.filled_by(
        entries[loader].size,
        at => Move.through(routes[loader].steps[at], entries[loader][at]),
      ),
    }),
  }
}

fn replay_entries(mine: Mine, entries: [List<Int>]) {
  routes = OldDispatch.find_routes(mine)
  replay(mine, routes, entering_at(routes, entries))
}

test "one loader can wait in a bay while another passes" {
  replay_entries(one_bay(), [[0, 90], [10, 91]])
}

test "two loaders can't meet in a section, or follow each other into one" {
  expect replay_entries(one_bay(), [[0, 90], [10, 70]]) fails :crowded(:section(0), 70)
  var mine = one_bay()
  mine.loaders[1] = mine.loaders[0]
  expect replay_entries(mine, [[0, 90], [90, 180]]) fails :crowded(:section(0), 90)
  replay_entries(mine, [[0, 90], [91, 181]])
}

test "two loaders can't swap sections in the same second" {
  expect replay_entries(one_bay(), [[0, 90], [30, 90]]) fails :crowded(:section(0), 90)
}

test "two loaders can cross in the same second only at a station" {
  narrow = crossroads(each(:junction, :bay(2)))
  expect replay_entries(narrow, [[0, 10], [0, 10]]) fails :crowded(:mouth(4), 10)
  replay_entries(narrow, [[0, 10], [1, 11]])
  replay_entries(crossroads(:station), [[0, 10], [0, 10]])
}

test "a bay takes as many as it holds, and no more" {
  expect replay_entries(crossroads(:bay(1)), [[0, 20], [5, 30]]) fails :crowded(:bay(4), 15)
  replay_entries(crossroads(:bay(2)), [[0, 20], [5, 30]])
  replay_entries(crossroads(:bay(1)), [[0, 20], [11, 30]])
}

test "nobody can stop at a junction" {
  var mine = one_bay()
  mine.places[2].kind = :junction
  expect replay_entries(mine, [[0, 90], [200, 261]]) fails :broken_journey(1)
}

test "a trip can't begin or end where the loader would stand uncounted" {
  var mine = one_bay()
  mine.places[each(0, 1)].kind = each(:junction, :bay(1))
  expect replay_entries(mine, [[0, 90], [10, 91]]) fails :broken_journey(0)
}

test "nobody can leave early, be in two sections, stop short or be left out" {
  expect replay_entries(one_bay(), [[200, 290], [9, 69]]) fails :broken_journey(1)
  expect replay_entries(one_bay(), [[0, 89], [200, 260]]) fails :broken_journey(0)
  expect replay_entries(one_bay(), [[0], [200, 260]]) fails :broken_journey(0)
  expect replay_entries(one_bay(), [[0, 90]]) fails :wrong_loader_count
}

test "nobody can drive faster than the old module says" {
  routes = OldDispatch.find_routes(one_bay())
  var timetable = Timetable.nonstop(routes, [0, 200])
  timetable.journeys[1].moves[1].leaves -= 1
  expect replay(one_bay(), routes, timetable) fails :broken_journey(1)
}

// The old module gives L2 this long for the 300 m from the bay to the face.
fn replay_with_time(kmh: Int, seconds: Int) {
  var mine = one_bay()
  mine.loaders[1].kmh = u32(kmh)
  var routes = OldDispatch.find_routes(mine)
  routes[1].steps[1].seconds = seconds
  replay(mine, routes, Timetable.nonstop(routes, [0, 200]))
}

test "nobody can drive faster than its own speed, whatever the old module says" {
  (kmh, enough) = each((12, 90), (7, 155), (1, 1080), (1079, 2))
  expect replay_with_time(kmh, enough - 1) fails :too_fast(1, 0)
  replay_with_time(kmh, each(enough, enough + 1, Int.max_value() / 2))
}

test "a route that goes through rock, or ends in the wrong place, is refused" {
  var routes = OldDispatch.find_routes(one_bay())
  routes[0].steps = each(
    [Step { action: :drive(0), from: 0, to: 1, seconds: 90 }],
    [Step { action: :drive(9), from: 0, to: 1, seconds: 90 }],
    [Step { action: :drive(0), from: 0, to: 2, seconds: 90 }],
  )
  expect replay(one_bay(), routes, Timetable.nonstop(routes, [0, 200])) fails :broken_journey(0)
}

// L1 loads at north for 5 s, and tips at the middle for 20 s. L2 does the same from east.
fn one_tip() -> Mine {
  var mine = crossroads(:station)
  for edit loader in mine.loaders {
    loader.to = 4
    loader.shift = Shift {
      start: loader.from,
      loads: 1,
      load_seconds: 5,
      tip_seconds: 20,
      empty_kmh: 36,
    }
  }

  mine
}

test "a station's next loader begins at least a second after the last has finished" {
  replay_entries(one_tip(), [[0, 5, 15], [0, 5, 36]])
  expect replay_entries(one_tip(), [[0, 5, 15], [0, 5, 35]]) fails :crowded(:station(4), 35)
}

test "one loader can't load where another is tipping" {
  var mine = one_tip()
  mine.loaders[1].from = 4
  mine.loaders[1].to = 3
  replay_entries(mine, [[0, 5, 16], [0, 10, 15, 25]])
  expect replay_entries(mine, [[0, 5, 15], [0, 10, 15, 25]]) fails :crowded(:station(4), 15)
}

test "a loader can wait at a station, or drive through it, while another is at work there" {
  var mine = one_tip()
  mine.loaders[1] = crossroads(:station).loaders[1]
  replay_entries(mine, [[0, 5, 15], [10, each(20, 30)]])
}

test "nobody can leave before it has loaded, or tip before it gets there" {
  expect replay_entries(one_tip(), [
    each<List<Int>>([0, 4, 14], [0, 5, 14]),
    [0, 5, 36],
  ]) fails :broken_journey(0)
}

// L1's real steps are a loading, two drives and a tipping, two drives back, and the first four
// again. The old module gives it these of them.
fn replay_steps(kept: [Int], mine: Mine = one_bay_shift()) {
  var routes = OldDispatch.find_routes(one_bay_shift())
  routes[0].steps = kept.map(at => routes[0].steps[at])
  replay(mine, routes, Timetable.nonstop(routes, [0, 10_000]))
}

const whole_shift: List<Int> = [0, 1, 2, 3, 4, 5, 6, 7, 8, 9]

test "each load is loaded, hauled and tipped just once, whatever the old module says" {
  replay_steps(whole_shift)
  kept = each<List<Int>>(
    [],
    [1, 2],
    [0, 1, 2, 3],
    whole_shift + whole_shift[4..],
    whole_shift + [4, 5, 1, 2],
    whole_shift[1..],
    whole_shift[..9],
    [0, 3, 4, 5, 6, 7, 8, 9],
    [0, 0, 1, 2, 3, 3],
    [1, 2, 3, 4, 5, 0, 0, 1, 2, 3],
  )
  expect replay_steps(kept) fails :broken_journey(0)
  expect replay_steps(whole_shift, one_bay()) fails :broken_journey(0)
}

test "loading and tipping take their full time, each at its own station" {
  var routes = OldDispatch.find_routes(one_bay_shift())
  if each(true, false) {
    routes[0].steps[each(0, 3, 6, 9)].seconds += each(-1, 1)
  } else {
    // It loads again at the tip, or tips at the face as soon as it has loaded.
    (at, station) = each((6, 1), (3, 0))
    step = Step { ..routes[0].steps.remove(at), from: station, to: station }
    routes[0].steps.insert(at - 2, step)
  }

  expect replay(one_bay_shift(), routes, Timetable.nonstop(routes, [
    0, 10_000,
  ])) fails :broken_journey(0)
}

test "a shift begins at the loader's start" {
  var mine = one_bay_shift()
  if edit mine.loaders[0].shift is some(shift) { shift.start = 1 }
  replay_steps([4, 5] + whole_shift, mine)
  expect replay_steps(whole_shift, mine) fails :broken_journey(0)
}

test "a loader keeps to one speed when it's loaded, and to the other when it's empty" {
  var routes = OldDispatch.find_routes(one_bay_shift())
  routes[0].steps[each(1, 5, 7)].seconds -= 1
  expect replay(one_bay_shift(), routes, Timetable.nonstop(routes, [0, 10_000])) fails :too_fast(
    0,
    0,
  )
}

test "a meeting is found in the middle of a long shift" {
  var mine = one_bay_shift()
  if edit mine.loaders[0].shift is some(shift) { shift.loads = 500 }
  routes = OldDispatch.find_routes(mine)

  // Each of L1's rounds takes 305 s. It enters the section to the tip as L2 gets to the bay.
  round = 305 * each(1, 250, 499)
  expect replay(mine, routes, Timetable.nonstop(routes, [0, round + 70])) fails :crowded(_, second)
    and second == round + 130
}

test "the old plan always passes" (seed: u64) {
  mine = each(random_mine(seed, 8, 6), with_shifts(random_mine(seed, 8, 6), seed, 3))
  replay(mine, OldDispatch.find_routes(mine), old_plan(mine))
}
