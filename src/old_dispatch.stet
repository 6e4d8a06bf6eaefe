// The mine's old Rust module, old_dispatch.rs. Nothing is proved about it, so its answers only
// reach a user through a replay.
import ./mine { Mine }

// A drive through one section, from one of its ends to the other.
pub data Step { section: Size, from: Size, to: Size, seconds: Int }

// The steps from a loader's start to its destination.
pub data Route { steps: List<Step> }

pub data NoRoute { loader: Size }

pub port OldDispatch {
  // Returns each loader's shortest route, with its travel times.
  find_routes(mine: Mine) readonly -> List<Route> fails NoRoute

  // Returns the second in which each loader leaves, having waited until its entire route is clear.
  reserve_routes(mine: Mine, routes: [Route]) readonly -> List<Int>
}
