// These tests call the real Rust code.
import random
import ./mine { Loader, Place, Positive, Section, Shift }
import ./samples { crossroads, one_bay, one_bay_shift, random_mine, with_shifts }

test "a route runs either way through a section" {
  routes = OldDispatch.find_routes(one_bay())
  expect routes[0].steps == [
    Step { action: :drive(0), from: 0, to: 2, seconds: 90 },
    Step { action: :drive(1), from: 2, to: 1, seconds: 60 },
  ]
  expect routes[1].steps == [
    Step { action: :drive(1), from: 1, to: 2, seconds: 60 },
    Step { action: :drive(0), from: 2, to: 0, seconds: 90 },
  ]
}

test "a loader that's cut off is named" {
  var mine = one_bay()
  mine.places.push(Place { name: "island", kind: :station })
  mine.loaders[1].to = 3
  expect OldDispatch.find_routes(mine) fails NoRoute { loader: 1, trip: :outward }
}

test "travel times are rounded up, and fit at the ends of their range" {
  var mine = one_bay()
  mine.sections[0].metres = u32.max_value()
  mine.sections[1].metres = 1
  mine.loaders[0].kmh = 1
  mine.loaders[1].kmh = u32.max_value()
  seconds = OldDispatch.find_routes(mine).map(route => route.steps.map(step => step.seconds))
  expect seconds == [[15_461_882_262, 4], [1, 4]]
}

test "a shift drives to the face, and then loads, hauls, tips and drives back while loads remain" {
  var mine = one_bay_shift()
  if edit mine.loaders[0].shift is some(shift) { shift.start = 1 }
  steps = OldDispatch.find_routes(mine)[0].steps
  load: List<Step> = [
    Step { action: :drive(1), from: 1, to: 2, seconds: 40 },
    Step { action: :drive(0), from: 2, to: 0, seconds: 60 },
    Step { action: :load, from: 0, to: 0, seconds: 40 },
    Step { action: :drive(0), from: 0, to: 2, seconds: 90 },
    Step { action: :drive(1), from: 2, to: 1, seconds: 60 },
    Step { action: :tip, from: 1, to: 1, seconds: 15 },
  ]
  expect steps == load + load
  expect OldDispatch.find_routes(one_bay_shift())[0].steps == steps[2..]
}

// Returns the steps of a loader that makes just this trip.
fn single_trip(mine: Mine, from: Size, to: Size, kmh: Positive) -> List<Step> {
  loader = Loader { name: "alone", from, to, kmh, ready: 0 }
  OldDispatch.find_routes(Mine { ..mine, loaders: [loader] })[0].steps
}

test "each trip of a shift is routed as it would be alone, even if two ways tie" (seed: u64) {
  var mine = with_shifts(random_mine(seed, 8, 4), seed, 3)
  for edit section in mine.sections { section.metres = section.metres / 16 * 10 + 10 }
  for index, route in OldDispatch.find_routes(mine) {
    loader = mine.loaders[index]
    shift = loader.shift else continue
    var drives = List<Step>(), at = shift.start
    for _ in 0..shift.loads {
      drives.append(single_trip(mine, at, loader.from, shift.empty_kmh))
      drives.append(single_trip(mine, loader.from, loader.to, loader.kmh))
      at = loader.to
    }

    expect route.steps.filter(step => step.action is :drive(_)) == drives
  }
}

test "the first trip of a shift that has no route is named" {
  var mine = one_bay_shift()
  mine.places.push(Place { name: "island", kind: :station })
  mine.loaders[0].to = 3
  expect OldDispatch.find_routes(mine) fails NoRoute { loader: 0, trip: :outward }
  if edit mine.loaders[0].shift is some(shift) { shift.start = 3 }
  expect OldDispatch.find_routes(mine) fails NoRoute { loader: 0, trip: :from_start }
}

const unreached = 1_000_000

// Finds the distance by trying every section over and over.
fn plain_distance(mine: Mine, loader: Loader) -> Int {
  var metres = List.filled(mine.places.size, unreached)
  metres[loader.from] = 0
  for _ in mine.places {
    for section in mine.sections {
      metres[section.to] = min(metres[section.to], metres[section.from] + section.metres)
      metres[section.from] = min(metres[section.from], metres[section.to] + section.metres)
    }
  }

  metres[loader.to]
}

test "no route is longer than it has to be" (seed: u64) {
  mine = random_mine(seed, 8, 4)
  for index, route in OldDispatch.find_routes(mine) {
    metres = route.steps.sum(step => if step.action is :drive(at) {
      Int(mine.sections[at].metres)
    } else {
      0
    })

    expect metres == plain_distance(mine, mine.loaders[index])
  }
}

test "a loader is said to have no route only if it's the first that's cut off" (
  seed: u64,
  cut: u8,
) {
  var mine = random_mine(seed, 8, 4)
  mine.sections.remove(cut % mine.sections.size)
  if mine.loaders.find_where(loader => plain_distance(mine, loader) == unreached) is some(loader) {
    expect OldDispatch.find_routes(mine) fails NoRoute(no_route) and no_route.loader == loader
  } else {
    expect OldDispatch.find_routes(mine).size == 4
  }
}

test "a travel time is the fewest whole seconds that are enough" (metres: Positive, kmh: Positive) {
  var mine = one_bay()
  mine.sections[0].metres = metres
  mine.loaders[1].kmh = kmh
  seconds = OldDispatch.find_routes(mine)[1].steps[1].seconds
  expect (seconds - 1) * kmh * 1000 < Int(metres) * 3600 <= seconds * kmh * 1000
}

fn departures(mine: Mine) -> List<Int> {
  OldDispatch.reserve_routes(mine, OldDispatch.find_routes(mine)).flat_map(seconds => seconds)
}

test "a loader waits until its entire route is clear, and whoever was ready first goes first" {
  var mine = one_bay()
  expect departures(mine) == [0, 151]
  mine.loaders[0].ready = 11
  expect departures(mine) == [161, 10]
}

test "routes that cross at a junction take turns, but routes that meet at a station don't" {
  expect departures(crossroads(:junction)) == [0, 21]
  expect departures(crossroads(:station)) == [0, 0]
}

test "a loader whose route is clear doesn't wait behind one that's held up" {
  var mine = crossroads(:station)
  mine.loaders[1].from = 1
  mine.loaders.push(Loader { name: "L3", from: 2, to: 3, kmh: 36, ready: 1 })
  expect departures(mine) == [0, 22, 1]
}

test "a station goes to whoever has been ready for it longest, and then to the first in the file" {
  var mine = crossroads(:station)
  shift = Shift { start: 0, loads: 1, load_seconds: 100, tip_seconds: 1, empty_kmh: 36 }
  mine.loaders = List.filled(4, Loader { ..mine.loaders[0], shift })
  mine.loaders[0].shift = Shift { ..shift, start: 2 }
  mine.loaders[1].ready = 5
  stages = OldDispatch.reserve_routes(mine, OldDispatch.find_routes(mine))
  expect stages.map(seconds => seconds[1]) == [303, 202, 0, 101]
}

// Trips get in each other's way if they share a section, a junction or a bay, and two pieces of
// work do if they share a station.
fn overlap(mine: Mine, one: [Step], other: [Step]) -> Bool {
  one.any(a => other.any(b => match (a.action, b.action) {
    (:drive(x), :drive(y)) => x == y or (a.to == b.to and mine.places[a.to].kind is not :station)
    (:load | :tip, :load | :tip) => a.to == b.to
    else => false
  }))
}

fn plain_stages(route: Route) -> List<List<Step>> {
  var stages = List<List<Step>>(), trip = List<Step>()
  for step in route.steps {
    if step.action is :drive(_) {
      trip.push(step)
    } else {
      stages.append([trip, [step]])
      trip = []
    }
  }

  if stages.is_empty() { [trip] } else { stages }
}

// Follows the rule in NOTES.md a second at a time. Each loader that's ready gets its turn, and
// begins its next stage unless one that overlaps it is still under way, or is just ending.
fn plain_departures(mine: Mine, routes: [Route]) -> List<List<Int>> {
  stages = routes.map(route => plain_stages(route))
  everyone = List.filled_by(routes.size, i => i)
  var begun = List.filled(routes.size, List<Int>()), under_way = List<(List<Step>, Int)>(), now = 0
  var ready = mine.loaders.map(loader => Int(loader.ready))
  while everyone.any(i => begun[i].size < stages[i].size) {
    under_way.retain(((_, until)) => now <= until)
    for loader in everyone.sorted_by(i => (ready[i], i)) {
      while ready[loader] <= now and stages[loader].get(begun[loader].size) is some(stage) {
        if under_way.any(((other, _)) => overlap(mine, stage, other)) { break }
        begun[loader].push(now)
        ready[loader] = now + stage.sum(step => step.seconds)
        under_way.push((stage, ready[loader]))
      }
    }

    now += 1
  }

  begun
}

type SomeLoaders = Int where 0 <= it <= 10

// An old plan that waited too long would still be safe, but would make the gain look too large.
test "each loader leaves in the very second that the old rule says" (
  seed: u64,
  loaders: SomeLoaders,
) {
  var mine = random_mine(seed, 8, loaders), rng = random.new(seed)

  // Short trips between any two stations leave room for several at once.
  stations =
    List.filled_by(mine.places.size, i => Size(i)).filter(i => mine.places[i].kind is :station)
  for edit loader in mine.loaders {
    if rng.chance(0.5) { loader.to = stations[rng.below(stations.size)] }
    if rng.chance(0.5) { loader.from = stations[rng.below(stations.size)] }
    if rng.chance(0.3) { loader.ready = u32(rng.below(60)) }
  }

  routes = OldDispatch.find_routes(mine)
  expect OldDispatch.reserve_routes(mine, routes) == plain_departures(mine, routes)

  mine = with_shifts(mine, seed, 3)
  shifts = OldDispatch.find_routes(mine)
  expect OldDispatch.reserve_routes(mine, shifts) == plain_departures(mine, shifts)
}

test "routes that cross at a bay take turns, however many it holds" {
  expect departures(crossroads(:bay(each(1, 2)))) == [0, 21]
}
