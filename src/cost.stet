// How the search ranks plans.
import ./legs { Legs, Mover }

// The others give way to `mover`, so long as everyone still arrives by `deadline`.
pub data RightOfWay { mover: Mover, deadline: Int }

// `loader` is a position in the mine. If it's parked, nobody has to give way to it.
pub fn RightOfWay.of(legs: Legs, loader: Size, deadline: Int) -> RightOfWay? {
  RightOfWay { mover: try legs.mover_of(loader), deadline }
}

// Plans are ranked by these fields, in order. A decision can only delay loaders, so it never lowers
// a cost. The first two are 0 unless a loader has right of way.
pub data Cost {
  overrun: Int = 0,           // how far the last arrival is past the deadline
  favoured_arrival: Int = 0,  // of the loader that has right of way
  last_arrival: Int,
  total: i128,
}

Cost is Ordered

pub fn Cost.of(legs: Legs, starts: [Int], right_of_way: RightOfWay? = none) -> Cost {
  var cost = Cost { last_arrival: 0, total: 0 }
  for itinerary in legs.itineraries {
    arrival = legs.arrival(starts, itinerary)
    cost.last_arrival = max(cost.last_arrival, arrival)
    cost.total += arrival
  }

  if right_of_way is some(right) {
    cost.overrun = max(cost.last_arrival - right.deadline, 0)
    cost.favoured_arrival = legs.arrival(starts, legs.itineraries[right.mover])
  }

  cost
}
