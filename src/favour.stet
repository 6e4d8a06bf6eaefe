// What a beam can do for the loader with right of way. Doing all that it can may end the plan too
// late, so there are many degrees of it.
import ./beam { Bias, Lean, Proposal }
import ./bookings { Bookings }
import ./cost { Cost, RightOfWay }
import ./legs { Legs }
import ./pace { Pace }

// So many parts of `whole`.
type Share = Int where 1 <= it <= whole

const whole = 128

pub type Favour =
  | nothing
  | lean(Share)  // Its waits count for more than the others', but for less than the deadline.
  | book(Share)  // It books this share of its legs, whatever the deadline, and leans fully after.

// It never waits.
pub const clear_way: Favour = :book(whole)

// Every favour, from nothing up to a clear way.
pub const degrees: List<Favour> = [Favour.nothing]
  + List.filled_by(whole, index => Favour.lean(index + 1))
  + List.filled_by(whole, index => Favour.book(index + 1))

// Of the plans that the beam completes, it picks the best for the loader with right of way.
pub fn Favour.propose(self, legs: Legs, right: RightOfWay, width: Size) -> Proposal {
  beam.propose_with(legs, width, @bias(legs, right), plan => Cost.of(legs, plan, right))
}

fn Favour.bias(self, legs: Legs, right: RightOfWay) -> Bias {
  match self {
    :nothing => Bias {}
    :lean(share) => Bias { lean: lean_by(share, legs, right), pace: Pace.new(legs, right.deadline) }
    :book(share) => {
      itinerary = legs.itineraries[right.mover]
      most_legs = (itinerary.end_leg - itinerary.first_leg) * share / whole
      Bias {
        lean: lean_by(whole, legs, right),
        bookings: Bookings.of(legs, right.mover, most_legs),
      }
    }
  }
}

// A whole lean is as long as a plan may take.
fn lean_by(share: Share, legs: Legs, right: RightOfWay) -> Lean {
  longest = i128(right.deadline - legs.first_ready())
  Lean { mover: right.mover, seconds: Int(longest * share / whole) }
}
