import ./samples { legs_of, one_bay }

test "a booking ends at a station, and not in a bay" {
  legs = legs_of(one_bay())
  expect Bookings.of(legs, Mover(1), each(0, 1)) is none
  expect Bookings.of(legs, Mover(1), 2) is some(booked)
    and (booked.end_leg, booked.ends) == (4, 160)
}

// L1 books the section from the bay to the tip from 90 to 150. L2's leg 2 takes 60 s to drive it.
test "a run goes before a booking if it fits, and otherwise right after it" {
  legs = legs_of(one_bay())
  var bookings = Bookings.of(legs, Mover(0), 2) else panic("L1's second leg ends at the tip")
  for (earliest, gap) in [(30, 151), (29, 29), (100, 151), (152, 152)] {
    expect bookings.first_gap(2, 3, earliest) == gap
  }
}
