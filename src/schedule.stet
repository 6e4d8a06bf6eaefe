// The earliest start of every leg, given the decisions so far. Decisions can be taken back.
import ./legs { Legs }

// Leg `later` starts at least `gap` seconds after leg `earlier` does. The gap may be negative.
pub data Decision { earlier: Size, later: Size, gap: Int }

pub fn Decision.is_met(self, starts: [Int]) -> Bool { starts[@later] >= starts[@earlier] + @gap }

type Change = decided(earlier: Size) | delayed(leg: Size, previous_start: Int)

data Delay { leg: Size, seconds: Int, start: Int }

fn is_longer(a: Delay, b: Delay) -> Bool { a.seconds > b.seconds }

pub type Schedule {
  pub readonly starts: List<Int>,
  decisions_from: List<List<Decision>>,  // by their earlier leg
  history: List<Change>,
}

// Each loader drives as if it were alone in the mine.
pub fn Schedule.new(legs: Legs) -> Schedule {
  var starts = List<Int>(), decisions_from = List.filled(legs.all.size, List<Decision>())
  for itinerary in legs.itineraries {
    var now = itinerary.ready
    for leg in itinerary.first_leg..itinerary.end_leg {
      gap = legs.all[leg].seconds
      if leg + 1 < itinerary.end_leg {
        decisions_from[leg].push(Decision { earlier: leg, later: leg + 1, gap })
      }

      starts.push(now)
      now += gap
    }
  }

  Schedule { starts, decisions_from, history: [] }
}

// Delays whatever has to follow the decision. If that comes back round to the leg that was to go
// first, the loaders would wait for each other forever, so this changes nothing and returns false.
pub fn Schedule.decide(edit self, decision: Decision) -> Bool {
  mark = @mark()
  @decisions_from[decision.earlier].push(decision)
  @history.push(:decided(decision.earlier))

  // A delay can only shrink as it's passed on, so taking the longest first moves each leg once.
  var delays = Heap<Delay>()
  if @delay_for(decision) is some(delay) { delays.push(delay, is_longer) }
  while delays.pop(is_longer) is some(delay) {
    if delay.start <= @starts[delay.leg] { continue }
    if delay.leg == decision.earlier {
      @undo_to(mark)
      return false
    }

    @history.push(:delayed(delay.leg, @starts[delay.leg]))
    @starts[delay.leg] = delay.start
    for next in @decisions_from[delay.leg] {
      if @delay_for(next) is some(passed_on) { delays.push(passed_on, is_longer) }
    }
  }

  true
}

fn Schedule.delay_for(self, decision: Decision) -> Delay? {
  start = @starts[decision.earlier] + decision.gap
  seconds = start - @starts[decision.later]
  if seconds > 0 { Delay { leg: decision.later, seconds, start } } else { none }
}

// Returns a point that undo_to can go back to.
pub fn Schedule.mark(self) -> Size { @history.size }

pub fn Schedule.undo_to(edit self, mark: Size) {
  while @history.size > mark and @history.pop() is some(change) {
    match change {
      :decided(earlier) => _ = @decisions_from[earlier].pop()
      :delayed(leg, previous_start) => @starts[leg] = previous_start
    }
  }
}
