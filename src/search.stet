// Finds the possessions that have some actions in order, by leaping from one action to the next.
import ./action { Action }
import ./block { Reader }
import ./landmarks { Landmarks }
import ./possession_bits { Possession }
import ./windows { Marks, steps_between }

pub data Query { wanted: List<Action>, ruled_out: List<Action> = [], max_ticks: Int? = none }
  where wanted.size > 0

// The events in the slots from `first` to `last`, including both, and the time between those two.
pub data Stretch { first: Size, last: Size, ticks: Int } where first <= last

// A possession, its tightest stretch, the tick when that began, and all the points that the
// possession scored.
pub data Match { possession: Possession, stretch: Stretch, tick: Size, points: Size }
  where possession.start <= stretch.first, stretch.last < possession.end

pub type Findings { pub readonly matches: List<Match> = [], pub readonly points: Int = 0 }
  // No possession is listed twice, and the total has each listed possession's points once.
  tested claim every later in 0..@matches.size {
    every earlier in 0..later {
      @matches[earlier].possession.number < @matches[later].possession.number
    }
  }
  tested claim @points == @matches.sum(found => found.points)

fn Findings.add(edit self, found: Match) {
  require @matches.last() is not some(previous)
    or previous.possession.number < found.possession.number

  @matches.push(found)
  @points += found.points
}

// A stretch with a smaller key is tighter: it took less time, or as long and fewer events.
pub inline fn Stretch.looseness(self) -> (Int, Int) { (@ticks, steps_between(@first, @last)) }

// The stretch is within the time limit, and has no action that's been ruled out.
spec fn keeps_the_rules(reader: Reader, places: Landmarks, query: Query, stretch: Stretch) -> Bool {
  stretch.ticks == reader.tick_at(stretch.last) - reader.tick_at(stretch.first)
    and (query.max_ticks is not some(limit) or stretch.ticks <= limit)
    and places.ruled_out.first(stretch.first, stretch.last + 1) is none
}

// Returns a match for each of a block's possessions that has one, in the order they were played. It
// only visits the possessions that have a mark in `leads`.
pub simd fn find(reader: Reader, places: Landmarks, query: Query, leads: Marks) -> Findings {
  tested claim every found in result.matches {
    keeps_the_rules(reader, places, query, found.stretch)
  }

  var findings = Findings {}, start = 0
  while leads.first(start, 64 * leads.words.size) is some(slot) {
    possession = reader.possession_at(slot)
    if tightest_stretch(reader, places, query, possession) is some(stretch) {
      points = places.scores.points(possession.start, possession.end)
      findings.add(Match { possession, stretch, tick: reader.tick_at(stretch.first), points })
    }

    start = possession.end
  }

  findings
}

// Leaping forward through the wanted actions finds the earliest end, and leaping back from there
// finds the latest start. Only such stretches need trying, since any other contains one of them,
// which is tighter and breaks no rule that the longer one keeps.
inline fn tightest_stretch(
  reader: Reader,
  places: Landmarks,
  query: Query,
  possession: Possession,
) -> Stretch? {
  tested claim if result is some(stretch) { keeps_the_rules(reader, places, query, stretch) }

  var best: Stretch? = none, start = possession.start
  while leap_forward(places.wanted, start, possession.end) is some(last) {
    first = leap_back(places.wanted, start, last)
    stretch = Stretch { first, last, ticks: reader.tick_at(last) - reader.tick_at(first) }
    is_tighter = best is not some(other) or stretch.looseness() < other.looseness()
    if is_tighter and is_allowed(places, query, stretch) { best = stretch }
    start = first + 1
  }

  best
}

// Returns the earliest event by which all the actions have happened in order, in `start..end`.
inline fn leap_forward(wanted: [Marks], start: Size, end: Size) -> Size? {
  var next = start
  for action in wanted { next = (try action.first(next, end)) + 1 }
  next - 1
}

// Returns the latest event from which the actions happen in order, where `last` is the last of
// them.
inline fn leap_back(wanted: [Marks], start: Size, last: Size) -> Size {
  var first = last
  for action in reverse wanted[..wanted.size - 1] {
    first = action.last(start, first) else panic("the leap forward passed this action")
  }

  first
}

inline fn is_allowed(places: Landmarks, query: Query, stretch: Stretch) -> Bool {
  if query.max_ticks is some(limit) and stretch.ticks > limit { return false }
  places.ruled_out.first(stretch.first, stretch.last + 1) is none
}
