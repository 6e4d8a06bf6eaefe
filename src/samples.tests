// Mines that several modules' tests use.
import random
import ./mine { Kind, Loader, Mine, Place, Positive, Section }
import ./mine_file

const one_bay_file: [u8] = embed "../examples/one-bay.json"

// face -90 s- bay -60 s- tip. L1 drives from the face, and L2 from the tip once it's ready at 10 s.
pub fn one_bay() -> Mine { mine_file.parse(one_bay_file) }

// Four stations are each 10 s from the middle. L1 drives from north to south, and L2 from east to
// west.
pub fn crossroads(middle: Kind) -> Mine {
  names: List<Text> = ["north", "south", "east", "west"]
  Mine {
    places: names.map(name => Place { name, kind: :station })
      + [Place { name: "middle", kind: middle }],
    sections: List.filled_by(4, from => Section { from, to: 4, metres: 100 }),
    loaders: [
      Loader { name: "L1", from: 0, to: 1, kmh: 36, ready: 0 },
      Loader { name: "L2", from: 2, to: 3, kmh: 36, ready: 0 },
    ],
  }
}

// Makes a connected mine: a branching tunnel through `stops` places of any kind, with three
// stations off it and sometimes a loop. Its times are only a few seconds, so that ties are common.
pub fn random_mine(seed: u64, stops: Size, loader_count: Size) -> Mine {
  var rng = random.new(seed), mine = Mine { places: [], sections: [], loaders: [] }
  kinds: List<Kind> = [:bay(1), :bay(1), :bay(1), :bay(2), :junction, :junction, :station]
  for index in 0..stops {
    mine.places.push(Place { name: "P{index}", kind: kinds[rng.below(kinds.size)] })
    if index > 0 {
      join(edit mine, edit rng, index, max(index - 1 - rng.below(4) / 3, 0))
    }
  }

  for stop in [0, stops - 1, rng.below(stops)] {
    mine.places.push(Place { name: "S{mine.places.size}", kind: :station })
    join(edit mine, edit rng, mine.places.size - 1, stop)
  }

  if rng.chance(0.3) {
    join(edit mine, edit rng, stops + rng.below(3), rng.below(stops))
  }

  for index in 0..loader_count {
    from = rng.below(3)
    to = if rng.chance(0.05) { from } else { (from + 1 + rng.below(2)) % 3 }
    mine.loaders.push(Loader {
      name: "L{index}",
      from: stops + from,
      to: stops + to,
      kmh: if rng.chance(0.7) { 36 } else { 18 },
      ready: u32(rng.below(4)),
    })
  }

  mine
}

fn join(edit mine: Mine, edit rng: random.Rng, from: Size, to: Size) {
  mine.sections.push(Section { from, to, metres: Positive(rng.between(1, 30)) })
}
