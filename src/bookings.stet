// A loader books its first legs before anyone else goes, with no waits. The others fit their runs
// into the gaps that it leaves, and it doesn't need the bays where they wait for one.
import ./legs { Legs, Mover }

// Some seconds, including both ends.
data Span { first: Int, last: Int }

pub type Bookings {
  pub readonly mover: Mover,
  pub readonly end_leg: Size,  // the first leg that isn't booked
  pub readonly ends: Int,      // the second in which the last booked leg ends

  legs: read Legs,
  spans: List<List<Span>>,           // by resource, and in order of time
  no_gaps: Map<(Size, Size), Span>,  // when a run of legs is known to meet a booking
}

// Books up to `most_legs`. They have to end at a station, where waiting takes nobody's room, so it
// returns none if there's no station among them.
pub fn Bookings.of(legs: Legs, mover: Mover, most_legs: Size) -> Bookings? {
  itinerary = legs.itineraries[mover]
  wanted = legs.all[itinerary.first_leg..itinerary.first_leg + most_legs]
  count = 1 + try wanted.find_last_where(leg => legs.room_after(leg) is none)

  var spans = List.filled(legs.resources.size, List<Span>()), now = itinerary.ready
  for leg in wanted[..count] {
    for hold in leg.holds {
      spans[hold.resource].push(Span { first: now + hold.first, last: now + hold.last })
    }

    now += leg.seconds
  }

  Bookings { mover, end_leg: itinerary.first_leg + count, ends: now, legs, spans, no_gaps: Map() }
}

// Returns the first second from `earliest` on in which a run of these legs meets no booking. That
// may be a whole shift away, and each draft asks again, so the last answer is remembered.
pub fn Bookings.first_gap(edit self, first_leg: Size, end_leg: Size, earliest: Int) -> Int {
  var begins = earliest
  while @delay(first_leg, end_leg, begins) is some(delay) {
    begins += delay
    if @no_gaps.get((first_leg, end_leg)) is some(span) and span.first <= begins <= span.last {
      begins = span.last + 1
    }
  }

  if begins > earliest {
    @no_gaps[(first_leg, end_leg)] = Span { first: earliest, last: begins - 1 }
  }

  begins
}

// If a run of these legs would meet a booking, returns how much later it has to begin to follow it.
fn Bookings.delay(self, first_leg: Size, end_leg: Size, begins: Int) -> Int? {
  var now = begins
  for leg in @legs.all[first_leg..end_leg] {
    for hold in leg.holds {
      spans = @spans[hold.resource]
      next = spans.partition_point(span => span.last < now + hold.first)
      if spans.get(next) is some(span) and span.first <= now + hold.last {
        return span.last + 1 - (now + hold.first)
      }
    }

    now += leg.seconds
  }

  none
}
