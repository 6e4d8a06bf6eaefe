// What every search keeps track of: the best plan so far, and how many branches it has left.
import ./cost { Cost, RightOfWay }
import ./legs { Legs }

pub type Progress {
  pub readonly legs: read Legs,
  pub readonly best_starts: List<Int>,
  pub readonly best_cost: Cost,
  pub branches_left: Size,
  right_of_way: RightOfWay? = none,
}

pub type OutOfBranches {}

// Lets a caller see each plan that a search adopts along its way. By default, nobody looks.
pub port Onlooker {
  see(starts: [Int])
}

type Nobody {}

Nobody is Onlooker {
  fn see(self, _starts: [Int]) {}
}

default Onlooker = Nobody {}

// `starts` is the plan to beat, and has to be safe.
pub fn Progress.new(legs: Legs, starts: [Int], max_branches: Size) -> Progress {
  Progress {
    legs,
    best_starts: starts,
    best_cost: Cost.of(legs, starts),
    branches_left: max_branches,
  }
}

// From here on, a plan is better if it's better for the loader with this right of way.
pub fn Progress.rank_by(edit self, right: RightOfWay) {
  @right_of_way = right
  @best_cost = @cost_of(@best_starts)
}

pub fn Progress.cost_of(self, starts: [Int]) -> Cost { Cost.of(@legs, starts, @right_of_way) }

// Takes all that's left, if that's less than the price.
pub fn Progress.spend(edit self, price: Int) { @branches_left = max(@branches_left - price, 0) }

// Takes nothing, and fails, if less than the price is left.
pub fn Progress.pay(edit self, price: Int) {
  if @branches_left < price { fail OutOfBranches {} }
  @branches_left -= price
}

// Makes a safe plan the best so far.
pub fn Progress.adopt(edit self, starts: [Int]) {
  @best_starts = starts
  @best_cost = @cost_of(starts)
  Onlooker.see(starts)
}

// Adopts a safe plan if it's the best so far. Either way, it returns that plan's cost.
pub fn Progress.consider(edit self, starts: [Int]) -> Cost {
  cost = @cost_of(starts)
  if cost < @best_cost { @adopt(starts) }
  cost
}
