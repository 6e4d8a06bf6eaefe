// These tests call the real Rust code.
import ./mine { Loader, Place, Section }
import ./samples { crossroads, one_bay, random_mine }

test "a route runs either way through a section" {
  routes = OldDispatch.find_routes(one_bay())
  expect routes[0].steps == [
    Step { section: 0, from: 0, to: 2, seconds: 90 },
    Step { section: 1, from: 2, to: 1, seconds: 60 },
  ]
  expect routes[1].steps == [
    Step { section: 1, from: 1, to: 2, seconds: 60 },
    Step { section: 0, from: 2, to: 0, seconds: 90 },
  ]
}

test "a loader that's cut off is named" {
  var mine = one_bay()
  mine.places.push(Place { name: "island", kind: :station })
  mine.loaders[1].to = 3
  expect OldDispatch.find_routes(mine) fails NoRoute { loader: 1 }
}

test "travel times are rounded up, and fit at the ends of their range" {
  var mine = one_bay()
  mine.sections[0].metres = u32.max_value()
  mine.sections[1].metres = 1
  mine.loaders[0].kmh = 1
  mine.loaders[1].kmh = u32.max_value()
  seconds = OldDispatch.find_routes(mine).map(route => route.steps.map(step => step.seconds))
  expect seconds == [[15_461_882_262, 4], [1, 4]]
}

// Finds the distance by trying every section over and over.
fn plain_distance(mine: Mine, loader: Loader) -> Int {
  var metres = List.filled(mine.places.size, 1_000_000)
  metres[loader.from] = 0
  for _ in mine.places {
    for section in mine.sections {
      metres[section.to] = min(metres[section.to], metres[section.from] + section.metres)
      metres[section.from] = min(metres[section.from], metres[section.to] + section.metres)
    }
  }

  metres[loader.to]
}

test "no route is longer than it has to be" (seed: u64) {
  mine = random_mine(seed, 8, 4)
  for index, route in OldDispatch.find_routes(mine) {
    metres = route.steps.sum(step => Int(mine.sections[step.section].metres))
    expect metres == plain_distance(mine, mine.loaders[index])
  }
}

fn departures(mine: Mine) -> List<Int> {
  OldDispatch.reserve_routes(mine, OldDispatch.find_routes(mine))
}

test "a loader waits until its entire route is clear, and whoever was ready first goes first" {
  var mine = one_bay()
  expect departures(mine) == [0, 151]
  mine.loaders[0].ready = 11
  expect departures(mine) == [161, 10]
}

test "routes that cross at a junction take turns, but routes that meet at a station don't" {
  expect departures(crossroads(:junction)) == [0, 21]
  expect departures(crossroads(:station)) == [0, 0]
}

test "a loader whose route is clear doesn't wait behind one that's held up" {
  var mine = crossroads(:station)
  mine.loaders[1].from = 1
  mine.loaders.push(Loader { name: "L3", from: 2, to: 3, kmh: 36, ready: 1 })
  expect departures(mine) == [0, 22, 1]
}
