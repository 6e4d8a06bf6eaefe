# Who Waits in the Bay

This command decides where driverless loaders pass each other in a mine's single-lane tunnels. The
mine's old Rust module finds each loader's route, and makes it wait until that entire route is
clear. The command keeps those routes, but searches for who should go first at each conflict, and
lets loaders wait in bays. It checks that both plans are safe, prints their timetables, and compares
when the last load arrives. The new plan never ends later than the old one.

## A first run
You describe the tunnels and the loaders in a mine file. In this one, examples/one-bay.json, two
loaders set off towards each other through a tunnel with one bay:

    {
      "stations": ["face", "tip"],
      "bays": [{"name": "bay", "holds": 1}],
      "sections": [
        {"from": "face", "to": "bay", "metres": 300},
        {"from": "bay", "to": "tip", "metres": 200}
      ],
      "loaders": [
        {"name": "L1", "from": "face", "to": "tip", "kmh": 12},
        {"name": "L2", "from": "tip", "to": "face", "kmh": 12, "ready": 10}
      ]
    }

Build the program, which needs `cargo` as well as Stet, and give it the file:

    stet build
    tmp/main examples/one-bay.json

It prints this report:

    Old plan: each loader waits until its entire route is clear

    Loader     From    Until  Movement
    L1      0:00:00  0:01:30  drives face -> bay
            0:01:30  0:02:30  drives bay -> tip
    L2      0:00:10  0:02:31  waits at tip
            0:02:31  0:03:31  drives tip -> bay
            0:03:31  0:05:01  drives bay -> face

    New plan: loaders may wait in bays

    Loader     From    Until  Movement
    L1      0:00:00  0:01:30  drives face -> bay
            0:01:30  0:02:30  drives bay -> tip
    L2      0:00:10  0:01:10  drives tip -> bay
            0:01:10  0:01:31  waits in bay, passed by L1
            0:01:31  0:03:01  drives bay -> face

    Arrivals, with both plans replayed and found safe

    Loader  Old plan  New plan
    L1       0:02:30   0:02:30
    L2       0:05:01   0:03:01

    The last load arrives at 0:03:01, 0:02:00 sooner than the old plan's 0:05:01.
    No plan on these routes finishes sooner.

In the old plan, L2 waits at the tip until L1 has come all the way out. In the new one, it drives to
the bay and lets L1 pass there, which saves two minutes.

There are two larger mines in examples/. If you move the program, keep the folder tmp/main.foreign
beside it.

## The mine file
The file is JSON, with these lists. Its numbers are whole, and fit in 32 bits.

| Field | Each entry |
|-|-|
| `stations` | The name of a place where trips begin and end. Any number of loaders may wait there or drive through, but only one at a time loads or tips. |
| `junctions` (optional) | The name of a place where nobody may stop. |
| `bays` (optional) | A `name`, and how many waiting loaders it `holds`. It's a pocket beside the tunnel, so one that drives past takes no room. Only a loader whose route runs through it can use it. |
| `sections` | A single-lane tunnel `from` one place `to` another, driven either way, and its `metres`. |
| `loaders` | A `name`, the stations it goes `from` and `to`, its `kmh`, and the second when it's `ready` (0 by default). |

A trip is one drive from a station to a station. A loader makes a single trip, unless it works a
shift or is parked. It may wait in any bay or at any station along its route.

**A shift.** A loader with `loads` drives empty from its `start` to `from`, if they differ. It loads
there, drives to `to` at its `kmh`, and tips. While loads remain, it drives back empty and repeats.
It stays at `to`, and has arrived when its last tipping ends.

| A loader's field | What it is |
|-|-|
| `loads` | From 1 to 500. The loader's `from` and `to` must differ. |
| `load_seconds`, `tip_seconds` | Each is at least 1, and both are required. |
| `empty_kmh` (optional) | Its speed without a load: at least 1, and its `kmh` by default. |
| `start` (optional) | The station where it begins, which is its `from` by default. |

The other four are refused without `loads`, and a file may mix loaders with and without it. The next
loader may begin to load or tip at a station one second after the last has finished. The timetables
have rows such as "loads at face (1 of 3)" and "tips at tip (1 of 3)".

In examples/level-940-shift.json, six loaders haul 30 loads each. The old plan ends at 22:16:16, and
the new one at 6:33:20, though that isn't known to be the best.

**Parked loaders.** A loader whose `from` is its `to` never moves, and carries no load. It has its
rows in the timetables and the table of arrivals, where it arrives when it's ready, and `--first`
may name it. It counts in neither the last load nor the total, and the others are planned as if it
weren't in the file. If all are parked, the last load arrives at 0:00:00.

**A second tunnel.** A file is refused if two sections join the same two places, in either
direction, since a timetable couldn't say which to take. Enter a real second tunnel with a junction
along it, as two sections.

**A bay on a stub.** Loaders never leave their routes, so a file is refused if a bay has fewer than
two sections. Junctions and stations may be dead ends, or have no sections. If the survey shows a
bay as a short stub off the drift, put the bay on the tunnel itself, where the stub leaves it, and
leave out the stub and its junction. So for a stub that's 300 metres from the face and 200 from the
tip, write:

    "bays": [{"name": "bay", "holds": 1}],
    "sections": [
      {"from": "face", "to": "bay", "metres": 300},
      {"from": "bay", "to": "tip", "metres": 200}
    ]

The plan allows no time for driving the stub. A bay with two or more sections is accepted even if
no route uses it.

**Names.** The name of a place or a loader is refused if it begins or ends with white space,
including a no-break space, or has U+00AD, U+200B, U+2060 or U+FEFF anywhere in it. Spaces inside a
name, accents and other scripts are fine. No other look-alikes are caught, so two names can still
print alike, as when one has a Cyrillic letter for a Latin one.

## Options and exit statuses
**`--branches N`** says how long to search. The search looks for the plan whose last load arrives
soonest, and among those for the lowest total of arrival times. It stops after N steps, which is
200,000 by default, and the report's last line says whether it had tried everything. If it stops
early, its plan is still safe and ends no later than the old one, though some loaders may arrive
later in any new plan. More branches never give a worse plan, and the same file and options always
give the same one.

    tmp/main --branches 1000000 examples/level-940.json

**`--first NAME`** gives right of way to one loader, named exactly as the mine file spells it. The
others give way to it, in the tunnels and at loading and tipping, so that it arrives as early as it
can. Among plans that bring it in equally early, the last arrival decides, and then the total. It
never arrives later than in the old plan. Nor does it arrive later than in the same run without the
option, except with `--branches 0`, where the old plan stands.

    tmp/main --first L3 examples/level-940-shift.json

That report ends:

    L3 arrives at 5:32:01, 16:30:36 sooner than the old plan's 22:02:37.
    The last load arrives at 7:26:37, 14:49:39 sooner than the old plan's 22:16:16.
    The search stopped at its limit. A higher --branches may find a better plan.

That's L3's time with no waits. If the search tried everything, the last line is "No plan on these
routes does better with L3 first."

The last load still never arrives later than in the old plan, so the named loader may have to wait.
In examples/one-bay.json, L2 could drive straight through and be in at 0:02:40, but L1 would then
arrive ten seconds after the old plan ends. So with `--first L2` it waits in the bay all the same,
and "No plan on these routes does better" leaves out the plans that end too late.

| Exit status | What it means |
|-|-|
| 0 | The report was printed. |
| 1 | A loader has no route, or a plan was rejected. |
| 2 | The mine file or an option is bad. That includes a name after `--first` that no loader has. |
| 3 | The report was lost, as on a full disk. |
| 101 | The Rust module crashed, or failed with an error of its own. The command prints the cause and no plan. |

## How sure it is
**Checked on every run.** Neither the Rust module nor the search is proved. Instead, both plans have
to pass a replay, which follows every loader through the timetable. Neither the last load nor the
loader that `--first` names may arrive later in the new plan than in the old one. If a check fails,
the command prints no plan, and exits with 1.

**Proved.** The replay passes a plan exactly when:
- No two loaders are in one section, or pass one junction or bay's mouth, in the same second.
- No two loaders load or tip at one station in the same second. Nothing keeps apart those that wait
  there or drive through.
- No more loaders wait in a bay than it holds, in any second. One that drives past takes no room.
- Every loader drives through connected sections from the station where it starts to the one where
  it ends, on the old module's route and travel times. It leaves no sooner than it's ready, and
  stops only in bays and stations.
- A loader with `loads` loads at its `from` and tips at its `to` by turns, that many times and each
  in its full time, and ends with a tipping. Any other loader does neither.
- No travel time is too short for the section's metres at the loader's speed, loaded or empty.

As a check on how those rules are stated, it's proved from them that two loaders never meet in a
section, reach a junction together or work at a station together, that nobody stands in a junction
or an overfull bay, that no load is lost or tipped twice, that nobody hauls faster than its loaded
speed, and that nobody arrives sooner than its higher speed allows.

Around the replay, it's proved that:
- The mine has just the places, sections and loaders that were decoded from the file, with the same
  names and numbers, and the defaults above for a shift.
- In every mine that's accepted, two place names identify at most one section, and every bay has at
  least two sections.
- The routes are those that the old module gave for that mine. In the old plan, each trip, loading
  and tipping begins in the second that the module gave, and no trip has a stop.
- The search's plan is accepted exactly when it passes the checks under "Checked on every run".
- The last load's arrival is the latest of the loaders that aren't parked, or 0 if all are.
- With `--first`, the loader whose arrival is checked has exactly the name that was given.
- Apart from the help, all that goes to standard output is the report on two accepted plans.

No proof says that the new plan is better than the old one, or that anyone gives way to the loader
that `--first` names. The proofs cover runs that don't panic. They start at the decoded JSON and end
at the accepted plans, so they don't cover the report's words.

**Only tested.** Tests check the following, but no proof does:
- That the Rust module and the search make plans that pass, and that a loader is said to have no
  route only if it has none.
- That a wrong answer from the Rust module is rejected without a panic.
- That each trip's route is the shortest, that travel times are no longer than they need to be, and
  that the old plan waits no longer than its rule says. The reported gain depends on all three. Each
  is compared with a plain version on drawn mines.
- "No plan on these routes finishes sooner." That's compared with a slow planner that tries every
  move in every second, on small mines with up to four loaders, or three with shifts. It's about
  plans that keep the rules above, so none in which a loader slows down, or leaves its route for a
  bay.
- That the loader that `--first` names arrives as early as it can, and "No plan on these routes does
  better with L2 first." Both are compared with that slow planner, on mines of the same size. If the
  search stops at its limit, that loader can still be hours later than it need be.
- That naming a loader never makes it later than it is without `--first`, and that among six to ten
  equal loaders in one tunnel, it's in by the time that three would take alone.
- That a parked loader changes no other loader's plan.
- That trips which meet nobody add little time, and that the search prints the same plan as it
  would if it looked at all of them throughout.
- That in a mine with shifts, each step of the new plan begins as early as its order allows. With
  `--branches 0` no order is chosen.
- That the reports on a fixed set of drawn mines, without `--first`, stay exactly as they are.
- That the example shift ends by 8:00:00, or by 9:00:00 with L3 first and in at 5:32:01, and takes
  under ten seconds to plan.
- That more branches never give a worse plan, by the named loader's arrival if there is one, then by
  the last arrival and then by the total of arrivals, and that two runs give the same plan.
- Decoding the JSON, the rules for names, that a good file is never refused, the other mistakes that
  are refused, the messages and the exit statuses.
- The report's words. With up to 200 loaders, or six with 500 loads each, a script checks the rules
  again from the printed timetables, along with the old plan's waits, the numbers of the loads, the
  names after "passed by", the table of arrivals and the size of the gain.

## Limits
- src/old_dispatch.rs stands in for the mine's real module, and is written from the spec's
  description of it. To compare with the real one, call it from that file's two functions.
- The printed gain is measured against that module's plan, and its slack is trusted. If it gives
  longer travel times or later departures than it needs to, the gain grows, with no warning.
- Every trip runs from a station to a station, and a station has room for all loaders to wait.
- In a shift, a loader keeps to one face and one tip, and takes no breaks.
- A loader is a point, and the next one may enter a section or a junction one second after it has
  left. No time is allowed for braking, or for pulling into a bay.

When the search stops at its limit, it may miss the best plan, in ways that can mislead you:
- Larger bays can give a later plan, so take care in using the command to size bays. One mine ends
  at 17:53:04 with room for one in each bay, and at 19:02:41 with room for four.
- One loader with `loads`, even in a separate tunnel, can worsen the plan for many single trips,
  since the whole mine is then searched as a shift. In one mine, the last load arrives at 0:44:38
  with those `loads`, and at 0:36:29 without them.
- `--first` may gain its loader little or nothing in a long shift with no bays, where the old plan
  leaves nothing to spare. That loader then goes first only when the others can still keep the
  tunnel busy. Of six equal loaders with 30 loads each in one 300 m tunnel, any one can be in by
  3:18:02, and the shift still ends at 9:54:05. But it does worst if it takes nearly all of the
  loaders to keep the tunnel busy. In that tunnel, the last of four that take 150 seconds to load
  and 100 to tip gains under nine minutes.
- In the largest shifts, the default `--branches` runs out before any such plan is tried. With 100
  loaders and 500 loads each in that tunnel, `--first` gains nothing, and 1,000,000 is enough.

## How long it takes
**Single trips.** A step of the search is a conflict, or the choice of a few loaders to plan again.
Whether it gets to try everything depends on the layout as well as on the number of loaders. With
the default `--branches`, it finishes on this many of 20 drawn mines (test/search_finishes.py):

| Loaders | 5 | 6 | 7 | 8 |
|-|-|-|-|-|
| One tip, at the end of a drift with five faces, and five bays for one loader each | 20 | 16 | 8 | 1 |
| A tip at each end of a drift with three faces, and six bays for one or two | 20 | 20 | 17 | 14 |

On a drift with two tips, 30 loaders take about 2 seconds, and 200 take up to about a minute. Trips
that meet nobody add little: those 30 and a later convoy of 1,000 take 3 or 4 seconds. They cost
more if the search has to try holding them up. That takes 15 seconds for a convoy that sets off just
as the busy trips end, and 10 for trips in both directions that the old plan puts in another order.

**Shifts.** If any loader has `loads`, the search also chooses who loads or tips first. It plans the
shift from start to finish, keeping more alternatives each time, and branches on conflicts in
between. Its steps are then counted by how much work they are. It only gets to try everything on
small shifts, such as three loaders with four loads each. The example shift takes about two seconds.
On a drift with two tips and 500 loads for each loader, the default takes 4 seconds for 30 loaders,
and 17 seconds and 700 MB for 100. Memory grows with `--branches` too, to 1 or 2 GB at ten million.

**Right of way.** `--first` can slow the largest mines. With 500 loads each, 30 loaders take about
twice as long, and 100 take three or four times as long. If the named loader can't be given a clear
way, the search without the option may be run too, with as many steps again.

## The code
| In src/ | What it does |
|-|-|
| mine, mine_file | The mine, and reading it |
| old_dispatch | The old Rust module, which runs in a sandbox, and its port |
| timetable, rules | What a plan is, and the rules that it has to keep |
| harms | What those rules are proved to prevent |
| replay, occupancy | The proved check of those rules |
| search | The way in to the search, which chooses among the next three |
| trip_search, focus | The search for single trips |
| shift_search, beam | The search for shifts |
| right_of_way, favour, bookings, pace | What `--first` adds to either |
| legs, schedule, conflicts, running_order, cost, progress, tree | What the searches share |
| comparison, report, main | Accepting both plans, and printing them |

A module's tests are beside it, and those of the whole command are in src/cases/, by topic. The
scripts in test/ run the built program. `stet prove` checks the proofs, and `stet test --scripts`
runs all of the tests. [NOTES.md](NOTES.md) has the rules that must always hold, and the finer rules
that this page leaves out.
