// A mine's tunnels and loaders. Places, sections and loaders are known by their positions in the
// Mine's lists.

pub type Positive = u32 where it >= 1

// A trip begins and ends at a station, which has room for every loader. Nobody stops at a junction.
pub type Kind = station | junction | bay(holds: Positive)

pub data Place { name: Text, kind: Kind }

// A stretch of single-lane tunnel between two places, which can be driven in either direction.
pub data Section { from: Size, to: Size, metres: Positive }

pub type Loads = u32 where 1 <= it <= 500

// The loader drives empty from `start` to its `from`. Then it loads there, hauls to its `to` and
// tips, and drives back empty while loads remain.
pub data Shift {
  start: Size,
  loads: Loads,
  load_seconds: Positive,
  tip_seconds: Positive,
  empty_kmh: Positive,
}

// `ready` is the first second in which the loader may begin. Without a shift, it makes one trip.
pub data Loader {
  name: Text,
  from: Size,
  to: Size,
  kmh: Positive,
  ready: u32,
  shift: Shift? = none,
}

// Returns the station where the loader begins.
pub fn Loader.start(self) -> Size { @shift?.start else @from }

// A parked loader never moves, and carries no load.
pub fn Loader.is_parked(self) -> Bool { @from == @to and @shift is none }

pub data Mine { places: List<Place>, sections: List<Section>, loaders: List<Loader> }

// Somewhere that only has room for so many loaders. A place's mouth is where its sections meet, so
// a loader is there in the second that it arrives and in the second that it leaves. A loader only
// counts at a station while it loads or tips there.
pub type Spot = section(Size) | mouth(Size) | bay(Size) | station(Size)
