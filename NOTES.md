# Notes

## Open questions about the spec
None.

## Rules that must always hold
1. Two loaders are never in one tunnel section, never pass one junction or bay's mouth, and never
   load or tip at one station, in the same second.
2. No bay ever holds more loaders than it has room for.
3. Every plan that's printed brings every loader to its destination, with each of its loads loaded,
   hauled and tipped exactly once, in that order and in its full time. A loader leaves no sooner
   than it's ready, and stops only in bays and stations. On every trip, loaded or empty, it keeps
   the old module's route and travel times. It never has less time for a section than the metres
   take at its speed, whatever the old module says.
4. The last load never arrives later than it does in the old plan, with or without `--first`.
5. The loader that `--first` names never arrives later than it does in the old plan. Except with
   `--branches 0`, nor does it arrive later than in the same run without the option.
6. A parked loader changes no other loader's plan, nor when the last load arrives.
7. More branches never give a worse plan.
8. In every mine that's accepted, two place names identify at most one section, and every bay has at
   least two sections.

## Other rules
- A route is the shortest by length, and the time through each section is rounded up to a whole
  second. Each trip is routed by itself, so if two ways are equally short, a loader may drive back
  by the other one.
- In the old plan, loaders on separate routes may run at once. A trip holds its route's sections,
  junctions and bays until it gets to the end, and loading or tipping begins once the station is
  free. If several could begin at once, the one that has been ready for that trip, loading or
  tipping longest goes, and then the first in the file.
- The old module's plan is rejected if a departure, or all of its travel, loading and tipping times
  together, come to more than 2^60 seconds.
- If any loader has "loads", each step of the new plan begins as early as the order at each section,
  junction, bay and station allows. So a loader drives on to a bay that has room, and waits there.
- With `--branches 0` no order is chosen, and the old plan stands. The one exception is a run
  without `--first` in which no two loaders would meet if nobody waited. Its new plan has no waits.
- If `--first` names a parked loader, the others get the plan that they get without the option,
  except that `--branches 0` leaves the old plan.
- "Passed by" names, in the file's order, every loader that drives on from the bay during the wait.
  That includes one that was ahead, and was already waiting there. One that goes by twice is named
  once.
- A mine file is refused if it has an unknown field or place, a repeated place or loader name, a
  name that's blank or has control characters, a section from a place to itself, or null in one of a
  shift's fields. If it has several mistakes, only one is reported.
- A whole number that's out of range is never offered a value that its field refuses. "loads" is
  told "must be 1 to 500". In the other fields that refuse 0, a number below 1 is told "must be at
  least 1", and one that's too large "must be 1 to 4294967295".
- A name after `--first` that no loader has is refused once the mine file has been accepted, and
  before any route is looked for.
