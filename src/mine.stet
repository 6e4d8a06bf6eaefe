// A mine's tunnels and loaders. Places, sections and loaders are known by their positions in the
// Mine's lists.

pub type Positive = u32 where it >= 1

// A trip begins and ends at a station, which has room for every loader. Nobody stops at a junction.
pub type Kind = station | junction | bay(holds: Positive)

pub data Place { name: Text, kind: Kind }

// A stretch of single-lane tunnel between two places, which can be driven in either direction.
pub data Section { from: Size, to: Size, metres: Positive }

// `ready` is the first second in which the loader may leave.
pub data Loader { name: Text, from: Size, to: Size, kmh: Positive, ready: u32 }

pub data Mine { places: List<Place>, sections: List<Section>, loaders: List<Loader> }

// Somewhere that only has room for so many loaders. A place's mouth is where its sections meet, so
// a loader is there in the second that it arrives and in the second that it leaves.
pub type Spot = section(Size) | mouth(Size) | bay(Size)
