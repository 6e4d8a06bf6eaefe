# Reviews
Both bugs below, and gaps 1 and 7, have since been mended. The other gaps stand, though a parked
loader no longer gets round gap 2.

## 2027-01-09, of 7c63bb3 (a second look, with the same code)
One more bug, in speed. No unsafe plan, panic or false "No plan on these routes…" was seen. The
bug and the six gaps in the review below still stand.

### Bug: loaders that meet nobody turn seconds into minutes
Take 30 single trips on a long drift, which are all in by 0:51:52. Add trips down the same drift,
one every three minutes from 8:20:00, all one way and at one speed. These meet nobody, and none of
them waits in the new plan. In test/, this prints the mine:

    import json
    from mines import main_drift
    mine = main_drift(1, stops=40, loaders=30, longest=300)
    mine["loaders"] += [{"name": f"Q{i}", "from": "tipA", "to": "tipB", "kmh": 9,
                         "ready": 30000 + 180 * i} for i in range(1000)]
    print(json.dumps(mine))

| Added trips | 0 | 400 | 1,000 | 2,000 |
|-|-|-|-|-|
| Seconds for those alone | | 0.2 | 1 | 5 |
| Seconds with the 30 | 2 | **19** | **88** | **322** |

**The right answer** takes seconds. README.md says "Loaders that meet nobody add little", and the
program plans each part alone in five seconds or less.

**What it did.** With default options it took up to five minutes. A second run with 1,000 took 114
seconds. It's as slow if the added trips are 5,000 seconds apart, so that they don't wait in the old
plan either. README.md's own example, 400 trips with one meeting, does finish at once. But on level
940's tunnels, 400 trips with 20 meetings took 15 seconds, and the 20 meetings alone took 2.

### For the owner to decide
These go on from the six below. The first follows from NOTES.md. In the other two, the report does
say that the search stopped at its limit.

7. **A parked loader counts as "the last load".** To examples/level-940-shift.json, add
   `{"name": "spare", "from": "ore pass", "to": "ore pass", "kmh": 9, "ready": 86400}`. It never
   moves, yet the report says "The last load arrives at 24:00:00, the same as in the old plan",
   which hides a gain of 14 hours. It also changes the others' plan, since only the total is left
   to choose by. The last real load is tipped at 8:12:01, and without the spare at 6:33:20.
8. **One loader with `loads` can make the plan for all the single trips worse**, even if it meets
   none of them. Take `main_drift(2, 40, 30, 300)`, and add a separate 10 m tunnel with one loader
   at 9 km/h. The last load arrives at 0:36:29. Give that loader one load, with 5 seconds each to
   load and tip, and it's 0:44:38, or 0:43:43 with 10,000,000 branches. On 41 mines, adding such a
   loader cost over 10% in 7, and 39% at worst. README.md doesn't warn of it.
9. **Larger bays can give a later plan**, which misleads anyone who uses the command to size them.
   Take three 200 m sections from face to tip, with two bays between them, and 16 loaders with 30
   loads each (9 km/h, 14 empty, 45 seconds to load and 30 to tip). With `"holds": 1` the shift ends
   at 17:53:04, and with `"holds": 4` at 19:02:41, though the first plan still fits. With 2,000,000
   branches it's 17:57:01. In 47 other such mines, a larger bay cost about 1% at most.

### What was tried
- Rules 11 and 13, against builds of the commits before shifts and before `--first`. On 2,000 drawn
  mines, at six values of `--branches`, every report was the same as in the builds that apply.
- 1,450 drawn mines with real lengths and up to 25 loaders, each also shuffled, and with up to three
  loaders in turn as `--first`. No run beat any of the 5,336 that said "No plan on these routes…".
- Up to 20 copies of a level in one file, day and night crews, and Unix times as `ready`.
- Shifts of equal loaders on one drift. With bays for four, each ended within 22% of a lower bound.
- Routes of hundreds of sections, 20,000 unused sections, and bays for up to 30. None took a minute.
- Memory at 10,000,000 branches, with up to 500 loads each. It stayed under README.md's 2 GB.
- Odd numbers in the file and after `--branches`, a byte order mark, UTF-16, Latin-1, deep nesting
  and right-to-left marks. The program was also linked, moved, and run with no environment. Without
  its folder main.foreign it says what's missing, but exits with 2, as for a bad mine file.

## 2027-01-09, of 336d140 (after `--first`)
One bug, in `--first`. No unsafe plan, panic or false "No plan on these routes…" was seen.

### Bug: `--first` can bring the named loader in later than no option does
Two loaders share one tunnel:

    {"stations": ["face", "tip"],
     "sections": [{"from": "face", "to": "tip", "metres": 300}],
     "loaders": [
       {"name": "L1", "from": "face", "to": "tip", "kmh": 9, "empty_kmh": 14,
        "loads": 40, "load_seconds": 90, "tip_seconds": 30},
       {"name": "L2", "from": "face", "to": "tip", "kmh": 9, "empty_kmh": 14,
        "loads": 20, "load_seconds": 90, "tip_seconds": 30}]}

| Plan | L1 arrives | The last load arrives |
|-|-|-|
| Old | 4:01:22 | 4:01:22 |
| New, with no option | 3:40:50 | 3:42:51 |
| New, with `--first L1` | **3:52:50** | **3:57:39** |

**The right answer** has L1 in by 3:40:50. The ticket and README.md say that the others give way so
that it arrives as early as it can. The program's own plan with no option gets it in by then, and
ends before the old plan does, so that plan is allowed.

**What it did.** Giving L1 right of way cost L1 12 minutes, and the shift nearly 15. The report only
says that L1 is 0:08:32 sooner than in the old plan, and that a higher `--branches` may help. With
20,000,000 branches the arrivals are the same.

It isn't rare. On 600 drawn shifts with two or three loaders and 10 to 40 loads each, naming each
loader in turn, it happened in 44 runs, nearly all in a tunnel with no bay. It wasn't seen in 1,000
runs on single trips.

### For the owner to decide
README.md or NOTES.md names each of these gaps. They're here because they could hurt a user.

1. **`--first` may gain nothing, where five hours can be had.** Take the tunnel above, with six
   loaders L1 to L6 like those, and 30 loads each. `--first L6` brings L6 in last, at 9:54:05 as in
   the old plan, even with 10,000,000 branches. Yet L6 can be in by 4:58:02, with the shift still
   ending at 9:54:05. The program prints that plan if L1, L2 and L3 are given `"ready": 17763`.
   README.md says that this happens when there's "little to spare", but here the gain costs nothing.
   I'd have it mended with the bug.
2. **The old plan's end overrules `--first`, and the report doesn't say so** (NOTES.md's first
   question). Make examples/one-bay.json a single 500 m tunnel with no bay. `--first L2` gives
   5 min 1 s, as in the old plan, and "No plan on these routes does better with L2 first." L2 could
   be in at 2 min 40 s if the last load came 10 s later. Adding a loader that never moves, with
   `"from"` and `"to"` both `"tip"` and `"ready": 600`, gets that plan. Someone clearing a stope for
   a blast could take the last line at its word.
3. **Loaders aren't kept apart in a station.** With four tunnels that meet at a station, two loaders
   crossed it in the same second while a third was loading there, and the plan was "found safe".
   That's wrong for a loading point that's really on the drift.
4. **One second is the only gap between loaders**, with no time for braking or pulling in. In
   examples/one-bay.json, L2 drives into the tunnel one second after L1 has come out of it.
5. **Two loaders' names can print alike**, so `--first` can favour the one that wasn't meant. These
   pairs were accepted: `L 1` with a space and with a no-break space, `é` as one character and as
   two, and `L1` with and without U+200D inside it.
6. **A bay that no route uses is ignored, with no warning.** Adding a 499 m tunnel from face to tip
   in examples/one-bay.json sends both loaders down it, and the gain of two minutes is lost.

The gain also trusts the old module's slack. No mine file can show that with the stand-in module.

### What was tried
- 3,000 drawn mines, with loops, stations along the way, ties, and shifts mixed with single trips.
  Each ran with and without `--first`, at five values of `--branches`, and the rules were checked
  from the printed text. More branches never gave a worse plan.
- 4,000 runs on small mines against a newly written planner that tries every move in every second,
  half of them with `--first`. All agreed on the named, last and total arrivals.
- About 4,000 plans for shifts, for a step that could begin sooner in the same order. None could.
- Up to 500 single trips, and 30 loaders with 500 loads each. The slowest took 23 seconds. On the
  level 940 shift, each loader in turn as `--first` took under 2 seconds, and L3's time is as asked.
- Odd names after `--first`: empty, with a dash, in the wrong case, in other scripts and not UTF-8.
  If `--first` is given twice, the last one counts, with no warning.
- Files that were cut short, doubled, linked, piped or without loaders, a repeated field, the report
  as input, and a full disk.
