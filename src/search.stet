// Finds the possessions that have some actions in order, by leaping from one action to the next.
import ./block { Reader }
import ./landmarks { Landmarks }
import ./matching { Query }
import ./possession_bits { Possession }
import ./windows { Marks, steps_between }

// The events in the slots from `first` to `last`, including both, and the time between those two.
pub data Stretch { first: Size, last: Size, ticks: Int } where first <= last

// A possession, its tightest stretch, the tick when that began, and all the points that the
// possession scored.
pub data Match { possession: Possession, stretch: Stretch, tick: Size, points: Size }
  where possession.start <= stretch.first, stretch.last < possession.end

pub type Findings { pub readonly matches: List<Match> = [], pub readonly points: Int = 0 }
  // No possession is listed twice, and the total has each listed possession's points once.
  claim every later in 0..@matches.size {
    every earlier in 0..later {
      @matches[earlier].possession.number < @matches[later].possession.number
    }
  }
  claim @points == @matches.sum(found => found.points)

fn Findings.add(edit self, found: Match) {
  require @matches.last() is not some(previous)
    or previous.possession.number < found.possession.number

  @matches.push(found)
  @points += found.points
}

// A stretch with a smaller key is tighter: it took less time, or as long and fewer events.
pub type Looseness = (Int, Int)

pub inline fn Stretch.looseness(self) -> Looseness { (@ticks, steps_between(@first, @last)) }

// The stretch is within the time limit, and has no action that's been ruled out.
spec fn keeps_the_rules(reader: Reader, places: Landmarks, query: Query, stretch: Stretch) -> Bool {
  stretch.ticks == reader.tick_at(stretch.last) - reader.tick_at(stretch.first)
    and (query.max_ticks is not some(limit) or stretch.ticks <= limit)
    and places.ruled_out.first(stretch.first, stretch.last + 1) is none
}

// Returns a match for each possession that has a mark in `ends`, in the order they were played. A
// mark is the last event of a stretch that keeps the rules.
pub simd fn find(reader: Reader, places: Landmarks, query: Query, ends: Marks) -> Findings {
  claim every found in result.matches { keeps_the_rules(reader, places, query, found.stretch) }

  candidates = tightest_stretches(reader, places.wanted, ends.slots())
  var findings = Findings {}
  findings.matches.reserve(candidates.size)
  for (first, last) in candidates {
    tick = reader.tick_at(first)
    stretch = Stretch { first, last, ticks: reader.tick_at(last) - tick }
    if is_allowed(places, query, stretch) {
      possession = reader.possession_at(last)
      points = places.scores.points(possession.start, possession.end)
      findings.add(Match { possession, stretch, tick, points })
    }
  }

  findings
}

// Returns the first and last slot of each possession's tightest stretch, among those with these
// ends. Leaping back from an end finds the latest start. Only such stretches need trying, since any
// other contains one of them, which is tighter and breaks no rule that the longer one keeps.
//
// It chooses without branching, since which stretch wins can't be foreseen.
simd fn tightest_stretches(reader: Reader, wanted: [Marks], ends: [Size]) -> List<(Int, Int)> {
  var best = List.filled(ends.size + 2, (0, 0)), count = 0
  var previous = -1, least_ticks = 0, least_steps = 0
  for last in ends {
    first = leap_back(wanted, last)
    (ticks, steps) = (reader.tick_at(last) - reader.tick_at(first), steps_between(first, last))
    number = reader.possession_number_at(last)
    is_new = Int(number != previous)
    wins =
      -(is_new | Int(ticks < least_ticks) | (Int(ticks == least_ticks) & Int(steps < least_steps)))

    // A stretch that loses is put in the spare first place.
    (count, previous) = (count + is_new, number)
    best[count & wins] = (first, last)
    least_ticks ^= (least_ticks ^ ticks) & wins
    least_steps ^= (least_steps ^ steps) & wins
  }

  copy best[1..count + 1]
}

// Marks the last event of each stretch that keeps the rules, and contains no other. It makes one
// leap at a time, so it's slower than the sieve, but a possession can be of any length.
pub fn find_ends(reader: Reader, places: Landmarks, query: Query) -> Marks {
  var ends = Marks.new(places.ruled_out.words.size)
  for start in places.wanted[0].slots() {
    last = leap_forward(places.wanted, start, reader.possession_at(start).end) else continue
    first = leap_back(places.wanted, last)
    stretch = Stretch { first, last, ticks: reader.tick_at(last) - reader.tick_at(first) }
    if is_allowed(places, query, stretch) { ends.words[last / 64] |= u64(1) << (last % 64) }
  }

  ends
}

// Returns the earliest event by which all the actions have happened in order, in `start..end`.
inline fn leap_forward(wanted: [Marks], start: Size, end: Size) -> Size? {
  var next = start
  for action in wanted { next = (try action.first(next, end)) + 1 }
  next - 1
}

// Returns the latest event from which the actions happen in order, where `last` is the last of
// them.
inline fn leap_back(wanted: [Marks], last: Size) -> Size {
  var first = last
  for action in reverse wanted[..wanted.size - 1] {
    first = action.last(0, first) else panic("the leap forward passed this action")
  }

  first
}

inline fn is_allowed(places: Landmarks, query: Query, stretch: Stretch) -> Bool {
  if query.max_ticks is some(limit) and stretch.ticks > limit { return false }
  places.ruled_out.first(stretch.first, stretch.last + 1) is none
}
