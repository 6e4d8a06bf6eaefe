# Notes

## Open questions about the spec
None.

## Rules that must always hold
1. Two loaders are never in one tunnel section in the same second.
2. Two loaders never pass one junction, or one bay's mouth, in the same second.
3. No bay ever holds more loaders than it has room for.
4. Every plan that's printed brings every loader to its destination. It leaves no sooner than it's
   ready, keeps the old module's route and travel times on every trip, loaded or empty, and stops
   only in bays and stations.
5. The last load never arrives later than it does in the old plan, with or without `--first`.
6. No plan that's printed gives a loader less time for a section than its metres take at the
   loader's speed, loaded or empty, whatever the old module says.
7. In every mine that's accepted, two place names identify at most one section.
8. In every mine that's accepted, every bay has at least two sections.
9. Two loaders never load or tip at one station in the same second.
10. Every plan that's printed has each load loaded, hauled and tipped exactly once, in that order,
    and in its full time.
11. A file in which no loader has "loads" or is parked gets exactly the report that it got before
    there were shifts.
12. The loader that `--first` names never arrives later than it does in the old plan.
13. Without `--first`, every file with no parked loader gets exactly the report that it got before
    there was that option.
14. A parked loader changes no other loader's plan, nor when the last load arrives.
15. Except with `--branches 0`, naming a loader with `--first` never makes it arrive later than it
    does in the same run without the option.
16. More branches never give a worse plan.

## Other rules
- The old module may run loaders on separate routes at once. "One machine at a time" means one for
  each route, and not one in the whole mine.
- A bay is a pocket beside the tunnel. A loader that drives past without stopping takes no room in it.
- "Passed by" names, in the file's order, every loader that drives on from the bay during the wait.
  That includes one that was ahead, and was already waiting there. One that goes by twice is named
  once.
- A loader may also wait at a station that its route passes through.
- A route is the shortest by length. The time through each section is rounded up to a whole second.
- Each trip is routed by itself, so if two ways are equally short, a loader may drive back by the
  other one.
- If the old module gives a longer travel time than the loader needs, both plans keep it. One that's
  too short is refused, and not corrected.
- The old module's plan is rejected if a departure, or all of its travel, loading and tipping times
  together, come to more than 2^60 seconds.
- In the old plan, a trip holds its route's sections, junctions and bays until it gets to the end,
  and loading or tipping begins once the station is free. If several could begin at once, the one
  that has been ready for that trip, loading or tipping longest goes, and then the first in the
  file.
- If any loader has "loads", each step of the new plan begins as early as the order at each section,
  junction, bay and station allows. So a loader drives on to a bay that has room, and waits there.
  With `--branches 0` no order is chosen.
- With `--first`, `--branches 0` always leaves the old plan. Without it, if no two loaders would
  meet when nobody waits, the new plan has no waits, even with `--branches 0`.
- Of two plans with the same last arrival, the one with the lower total of arrival times is better.
  With `--first`, the named loader's arrival counts before either. Any other loader may arrive later
  than it does in the old plan.
- A name after `--first` that no loader has is refused once the mine file has been accepted, and
  before any route is looked for.
- The same file and `--branches` always give the same plan.
- If `--first` names a parked loader, the others get the plan that they get without the option,
  except that `--branches 0` leaves the old plan.
- A mine file is refused if it has an unknown field or place, a repeated place or loader name, a name
  that's blank or has control characters, or a section from a place to itself. README.md gives the
  rules for second tunnels, dead-end bays and names that print alike.
- A "start" has to be a station. None of a shift's fields may be null.
- A whole number that's out of range is never offered a value that its field refuses. "loads" is
  told "must be 1 to 500". In the other fields that refuse 0, a number below 1 is told "must be at
  least 1", and one that's too large "must be 1 to 4294967295".
- If a mine file has several mistakes, only one is reported.
