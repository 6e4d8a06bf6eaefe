// Mines that several modules' tests use, and what they make of them.
import random
import ./legs { Legs }
import ./mine { Kind, Loader, Mine, Place, Positive, Section, Shift }
import ./mine_file
import ./old_dispatch { OldDispatch }
import ./timetable { Timetable }

const one_bay_file: [u8] = embed "../examples/one-bay.json"

// face -90 s- bay -60 s- tip. L1 drives from the face, and L2 from the tip once it's ready at 10 s.
pub fn one_bay() -> Mine { mine_file.parse(one_bay_file) }

// L1 also takes two loads, with 40 s to load, 15 s to tip, and 40 s and 60 s to drive back.
pub fn one_bay_shift() -> Mine {
  var mine = one_bay()
  mine.loaders[0].shift = Shift {
    start: 0,
    loads: 2,
    load_seconds: 40,
    tip_seconds: 15,
    empty_kmh: 18,
  }

  mine
}

// Four stations are each 10 s from the middle. L1 drives from north to south, and L2 from east to
// west.
pub fn crossroads(middle: Kind) -> Mine {
  names: List<Text> = ["north", "south", "east", "west"]
  Mine {
    places: names.map(name => Place { name, kind: :station })
      + [Place { name: "middle", kind: middle }],
    sections: List.filled_by(4, from => Section { from, to: 4, metres: 100 }),
    loaders: [
      Loader { name: "L1", from: 0, to: 1, kmh: 36, ready: 0 },
      Loader { name: "L2", from: 2, to: 3, kmh: 36, ready: 0 },
    ],
  }
}

// Makes a connected mine: a branching tunnel through `stops` places of any kind, with three
// stations off it and sometimes a loop. Its times are only a few seconds, so that ties are common.
pub fn random_mine(seed: u64, stops: Size, loader_count: Size) -> Mine {
  var rng = random.new(seed), mine = Mine { places: [], sections: [], loaders: [] }
  kinds: List<Kind> = [:bay(1), :bay(1), :bay(1), :bay(2), :junction, :junction, :station]
  for index in 0..stops {
    mine.places.push(Place { name: "P{index}", kind: kinds[rng.below(kinds.size)] })
    if index > 0 {
      join(edit mine, edit rng, index, max(index - 1 - rng.below(4) / 3, 0))
    }
  }

  for stop in [0, stops - 1, rng.below(stops)] {
    mine.places.push(Place { name: "S{mine.places.size}", kind: :station })
    join(edit mine, edit rng, mine.places.size - 1, stop)
  }

  if rng.chance(0.3) {
    join(edit mine, edit rng, stops + rng.below(3), rng.below(stops))
  }

  for index in 0..loader_count {
    from = rng.below(3)
    to = if rng.chance(0.05) { from } else { (from + 1 + rng.below(2)) % 3 }
    mine.loaders.push(Loader {
      name: "L{index}",
      from: stops + from,
      to: stops + to,
      kmh: if rng.chance(0.7) { 36 } else { 18 },
      ready: u32(rng.below(4)),
    })
  }

  mine
}

// Gives most of a random mine's loaders a shift. Some start away from their face, and some are
// slower when they're empty.
pub fn with_shifts(take mine: Mine, seed: u64, most_loads: Int) -> Mine {
  var rng = random.new(seed +% 1)
  for edit loader in mine.loaders {
    if loader.from == loader.to or rng.chance(0.2) { continue }
    loader.shift = Shift {
      start: if rng.chance(0.7) { loader.from } else { mine.places.size - 1 - rng.below(3) },
      loads: u32(rng.between(1, most_loads)),
      load_seconds: u32(rng.between(1, 5)),
      tip_seconds: u32(rng.between(1, 5)),
      empty_kmh: if rng.chance(0.7) { 54 } else { 18 },
    }
  }

  mine
}

fn join(edit mine: Mine, edit rng: random.Rng, from: Size, to: Size) {
  mine.sections.push(Section { from, to, metres: Positive(rng.between(1, 30)) })
}

pub fn legs_of(mine: Mine) -> Legs { Legs.of(mine, OldDispatch.find_routes(mine)) }

// It hasn't been replayed.
pub fn old_plan(mine: Mine) -> Timetable {
  routes = OldDispatch.find_routes(mine)
  Timetable.in_stages(routes, OldDispatch.reserve_routes(mine, routes))
}
