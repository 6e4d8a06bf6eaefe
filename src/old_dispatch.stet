// The mine's old Rust module, old_dispatch.rs. Nothing is proved about it, so its answers only
// reach a user through a replay.
import ./mine { Mine }

pub type Action = drive(section: Size) | load | tip

// Loading and tipping are work.
pub fn Action.is_work(self) -> Bool { self is :load | :tip }

// A drive goes from one end of its section to the other. Loading and tipping begin and end at one
// station.
pub data Step { action: Action, from: Size, to: Size, seconds: Int }

// All that a loader does, from its start until it has arrived.
pub data Route { steps: List<Step> }

// A loader without a shift only makes the outward trip, from its `from` to its `to`.
pub type Heading = from_start | outward | back

pub data NoRoute { loader: Size, trip: Heading = :outward }

pub port OldDispatch {
  // Returns each loader's steps. Every trip takes the shortest route, and has its travel times.
  find_routes(mine: Mine) readonly -> List<Route> fails NoRoute

  // Returns the second in which each of a loader's stages begins, once its entire route is clear or
  // its station is free. The stages are the trip from its start, even if that has no steps, and
  // then each loading, trip and tipping.
  reserve_routes(mine: Mine, routes: [Route]) readonly -> List<List<Int>>
}
