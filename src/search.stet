// Finds the possessions that have some actions in order, by leaping from one action to the next.
part proofs/search

import ./action { Action }
import ./block { Block, Reader }
import ./landmarks { Landmarks, visits_possession }
import ./matching {
  Query, are_ends, ends_a_match, has_in_order, holds_an_end, is_match, is_within, latest_start,
}
import ./possession_bits { Possession }
import ./windows { Marks, steps_between }

// The events in the slots from `first` to `last`, including both, and the time between those two.
pub data Stretch { first: Size, last: Size, ticks: Int } where first <= last

// A possession, its tightest stretch, the tick when that began, and all the points that the
// possession scored.
pub data Match { possession: Possession, stretch: Stretch, tick: Size, points: Size }
  where possession.start <= stretch.first, stretch.last < possession.end

pub type Findings { pub readonly matches: List<Match> = [], pub readonly points: Int = 0 }
  // No possession is listed twice, and the total has each listed possession's points once.
  claim every later in 0..@matches.size {
    every earlier in 0..later {
      @matches[earlier].possession.number < @matches[later].possession.number
    }
  }
  claim @points == @matches.sum(found => found.points)

fn Findings.add(edit self, found: Match) {
  require @matches.last() is not some(previous)
    or previous.possession.number < found.possession.number

  @matches.push(found)
  @points += found.points
}

// A stretch with a smaller key is tighter: it took less time, or as long and fewer events.
pub type Looseness = (Int, Int)

pub inline fn Stretch.looseness(self) -> Looseness { (@ticks, steps_between(@first, @last)) }

// The stretch is within the time limit, and has no action that's been ruled out.
spec fn keeps_the_rules(reader: Reader, places: Landmarks, query: Query, stretch: Stretch) -> Bool {
  stretch.ticks == reader.tick_at(stretch.last) - reader.tick_at(stretch.first)
    and (query.max_ticks is not some(limit) or stretch.ticks <= limit)
    and places.ruled_out.first(stretch.first, stretch.last + 1) is none
}

// Returns a match for each possession that has a mark in `ends`, in the order they were played. A
// mark is the last event of a stretch that keeps the rules.
pub simd fn find(reader: Reader, places: Landmarks, query: Query, ends: Marks) -> Findings {
  claim every found in result.matches { keeps_the_rules(reader, places, query, found.stretch) }

  candidates = tightest_stretches(reader, query, places.wanted, ends.slots())
  var findings = Findings {}
  findings.matches.reserve(candidates.size)
  for (first, last) in candidates {
    invariant every found in findings.matches {
      keeps_the_rules(reader, places, query, found.stretch)
    }

    tick = reader.tick_at(first)
    stretch = Stretch { first, last, ticks: reader.tick_at(last) - tick }
    if is_allowed(reader.block, places, query, stretch) {
      possession = reader.possession_at(last)
      points = places.points(reader.block, possession, last)
      findings.add(Match { possession, stretch, tick, points })
    }
  }

  findings
}

// Returns the first and last slot of each possession's tightest stretch, among those with these
// ends. Leaping back from an end finds the latest start. Only such stretches need trying, since any
// other contains one of them, which is tighter and breaks no rule that the longer one keeps.
//
// It chooses without branching, since which stretch wins can't be foreseen.
simd fn tightest_stretches(
  reader: Reader,
  query: Query,
  wanted: [Marks],
  ends: [Size],
) -> List<(Int, Int)> {
  var best = List.filled(ends.size + 2, (0, 0)), count = 0
  var previous = -1, least_ticks = 0, least_steps = 0
  for last in ends {
    first = leap_back(reader.block, query, wanted, last)
    (ticks, steps) = (reader.tick_at(last) - reader.tick_at(first), steps_between(first, last))
    number = reader.possession_number_at(last)
    is_new = Int(number != previous)
    wins =
      -(is_new | Int(ticks < least_ticks) | (Int(ticks == least_ticks) & Int(steps < least_steps)))

    // A stretch that loses is put in the spare first place.
    (count, previous) = (count + is_new, number)
    best[count & wins] = (first, last)
    least_ticks ^= (least_ticks ^ ticks) & wins
    least_steps ^= (least_steps ^ steps) & wins
  }

  copy best[1..count + 1]
}

// Marks the last event of each stretch that keeps the rules, and contains no other. It makes one
// leap at a time, so it's slower than the sieve, but a possession can be of any length.
pub fn find_ends(reader: Reader, places: Landmarks, query: Query) -> Marks {
  proved require places.are_right(reader.block, query)
  proved require every slot in 0..reader.block.slot_count() { places.visited.visits(slot / 64) }
  claim are_ends(reader.block, query, none, result)

  source = reader.block
  var ends = Marks.new(source.window_count())
  starts = places.wanted[0].slots()
  for done, start in starts {
    invariant 64 * ends.words.size == source.slot_count()
    invariant every last in 0..source.slot_count() {
      if ends.has(last) { ends_a_match(source, query, none, last) }
    }

    invariant every at in 0..done { has_ends_from(ends, source, query, starts[at]) }

    prove source.action_in(start) == query.wanted[0]
    spec before = ends
    if earliest_end(reader, places, query, start) is some(last) {
      proof wanted_are_around(places, source, query, last)
      prove start <= latest_start(source, query.wanted, last) <= last
      proof matching.possessions_are_unbroken(
        source,
        start,
        latest_start(source, query.wanted, last),
        last,
      )
      first = leap_back(source, query, places.wanted, last)
      stretch = Stretch { first, last, ticks: reader.tick_at(last) - reader.tick_at(first) }
      if is_allowed(source, places, query, stretch) { ends.mark(last) }
      proof earliest_end_decides(ends, source, query, start, last)
      prove every slot in 0..source.slot_count() {
        if before.has(slot) { ends.has(slot) }
      }
    }
  }

  prove every first in 0..source.slot_count() {
    if source.action_in(first) == query.wanted[0] {
      starts.has(first) and has_ends_from(ends, source, query, first)
    }
  } by {
    prove places.wanted[0].has(first)
  }

  ends
}

// Returns the earliest event by which all the actions have happened in order, in the possession
// that has the first of them at `start`.
inline fn earliest_end(reader: Reader, places: Landmarks, query: Query, start: Size) -> Size? {
  spec source = reader.block
  spec size = query.wanted.size
  proved require places.are_right(source, query) and source.action_in(start) == query.wanted[0]
  proved require every slot in 0..source.slot_count() { places.visited.visits(slot / 64) }
  claim if result is some(last) {
    has_in_order(source, query.wanted, size, start, last)
      and none_end_before(source, query.wanted, size, start, last)
      and source.possession_of(start) == source.possession_of(last)
  } else {
    every last in start..source.slot_count() { not is_match(source, query, start, last) }
  }

  end = reader.possession_at(start).end
  var next = start
  for count, action in places.wanted {
    invariant start <= next <= end
    invariant if count == 0 {
      next == start
    } else {
      has_in_order(source, query.wanted, count, start, next - 1)
        and none_end_before(source, query.wanted, count, start, next - 1)
    }

    prove every slot in next..end {
      action.has(slot) == (source.action_in(slot) == query.wanted[count])
    }

    found = action.first(next, end)
    proof leaps_forward_once(source, query.wanted, count, start, next, found else end)
    proof if found is none {
      none_end_later(source, query.wanted, count + 1, size, start, end)
    }

    next = (try found) + 1
  }

  next - 1
}

// Returns the latest event from which the actions happen in order, where `last` is the last of
// them.
inline fn leap_back(_source: Block, _query: Query, wanted: [Marks], last: Size) -> Size {
  spec start = latest_start(_source, _query.wanted, last)
  spec is_known = start >= 0
    and _source.possession_of(start) == _source.possession_of(last)
    and has_wanted_around(wanted, _source, _query.wanted, last)
  claim if is_known { result == start }

  var first = last
  for step in reverse 0..wanted.size - 1 {
    invariant if is_known {
      start <= first <= last
        and _source.action_in(first) == _query.wanted[step]
        and (step == 0 or has_in_order(_source, _query.wanted, step + 1, start, first))
        and leads_on(_source, _query.wanted, step + 1, first, last)
    }

    earlier = wanted[step].last(0, first) else panic("the leap forward passed this action")
    proof if is_known {
      spec before = matching.step_back(_source, _query.wanted, step + 2, start, first)
      matching.possessions_are_unbroken(_source, start, before, last)
      prove wanted[step].has(before)
      leaps_back_once(_source, _query.wanted, step + 1, start, first, earlier, last)
    }

    first = earlier
  }

  prove if is_known { has_in_order(_source, _query.wanted, 1, first, first) }
  first
}

// The stretch is within the time limit, and has no action that's been ruled out.
inline fn is_allowed(_source: Block, places: Landmarks, query: Query, stretch: Stretch) -> Bool {
  spec first = stretch.first
  spec last = stretch.last
  spec is_known = places.are_right(_source, query)
    and visits_possession(places.visited, _source, last)
    and has_in_order(_source, query.wanted, query.wanted.size, first, last)
    and _source.possession_of(first) == _source.possession_of(last)
    and stretch.ticks == _source.tick_of(last) - _source.tick_of(first)
  claim if is_known { result == is_match(_source, query, first, last) }
  claim if result {
    (query.max_ticks is not some(limit) or stretch.ticks <= limit)
      and places.ruled_out.first(first, last + 1) is none
  }

  prove every slot in first..last + 1 {
    if is_known {
      places.ruled_out.has(slot) == _source.is_one_of(query.ruled_out, slot)
    }
  } by {
    matching.possessions_are_unbroken(_source, first, slot, last)
  }

  if query.max_ticks is some(limit) and stretch.ticks > limit { return false }
  places.ruled_out.first(stretch.first, stretch.last + 1) is none
}
