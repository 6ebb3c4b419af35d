// Finds the possessions that meet a query's steps in order, by leaping from one to the next.
part proofs/search, proofs/tightest

import ./action { Action, Choices }
import ./block { Block, Reader }
import ./landmarks { Landmarks, visits_all, visits_possession }
import ./matching {
  Query, are_ends, ends_a_match, has_in_order, holds_an_end, is_as_tight, is_match, is_matched,
  is_tightest, is_within, latest_start, matched_count, matched_points, points_in,
}
import ./possession_bits { Possession }
import ./windows { Marks, events_apart }

// The events in the slots from `first` to `last`, including both, and the time between those two.
pub data Stretch { first: Size, last: Size, ticks: Int } where first <= last

// A possession, its tightest stretch, the tick when that began, and all the points that the
// possession scored.
pub data Match { possession: Possession, stretch: Stretch, tick: Size, points: Size }
  where possession.start <= stretch.first, stretch.last < possession.end

pub type Findings { pub readonly matches: List<Match> = [], pub readonly points: Int = 0 }
  // No possession is listed twice, and the total has each listed possession's points once.
  claim every later in 0..@matches.size {
    every earlier in 0..later {
      @matches[earlier].possession.number < @matches[later].possession.number
    }
  }
  claim @points == @matches.sum(found => found.points)

fn Findings.add(edit self, found: Match) {
  require @matches.last() is not some(previous)
    or previous.possession.number < found.possession.number
  claim @matches == old @matches + [found]

  @matches.push(found)
  @points += found.points
}

pub fn Findings.into_matches(take self) -> List<Match> { take @matches }

// A stretch with a smaller key is tighter: it took less time, or as long and fewer events.
pub type Looseness = (Int, Int)

pub inline fn Stretch.looseness(self) -> Looseness { (@ticks, events_apart(@first, @last)) }

// It has its possession's tightest match, and true numbers.
pub spec fn is_right(found: Match, source: Block, query: Query) -> Bool {
  (first, last) = (found.stretch.first, found.stretch.last)
  is_tightest(source, query, first, last)
    and found.possession.number == source.first_possession + source.possession_of(last)
    and found.tick == source.tick_of(first)
    and found.stretch.ticks == source.tick_of(last) - source.tick_of(first)
    and found.points == points_in(source, source.possession_of(last), source.slot_count())
}

// They're in the order they were played, and no possession comes twice.
pub spec fn are_in_order(matches: [Match]) -> Bool {
  every later in 0..matches.size {
    every earlier in 0..later {
      matches[earlier].possession.number < matches[later].possession.number
    }
  }
}

// They're all right, and each possession that has a match within the limit is among them.
pub spec fn lists_matches(matches: [Match], source: Block, query: Query, limit: Int?) -> Bool {
  are_in_order(matches)
    and (every found in matches { is_right(found, source, query) })
    and every last in 0..source.slot_count() {
      every first in 0..last + 1 {
        if is_match(source, query, first, last) and is_within(source, limit, first, last) {
          any found in matches {
            source.possession_of(found.stretch.last) == source.possession_of(last)
          }
        }
      }
    }
}

// Returns a match for each possession that has a mark in `ends`, in the order they were played. A
// mark is the last event of a stretch that keeps the rules, and is within `limit`.
pub simd fn find(
  reader: Reader,
  places: Landmarks,
  query: Query,
  ends: Marks,
  limit: ProofOnly<Int?>,
) -> Findings {
  proved require places.are_right(reader.block, query)
    and are_ends(reader.block, query, limit, ends)
  proved require every last in 0..64 * ends.words.size {
    if ends.has(last) { visits_possession(places.visited, reader.block, last) }
  }

  claim lists_matches(result.matches, reader.block, query, limit)

  source = reader.block
  slots = ends.slots()
  proof ends_can_leap_back(slots, ends, places, source, query, limit)
  candidates = tightest_stretches(reader, query, places.wanted, slots)
  proof chosen_are_tightest(candidates, slots, ends, source, query, limit)

  var findings = Findings {}
  findings.matches.reserve(candidates.size)
  for done, (first, last) in candidates {
    invariant findings.matches.size == done
    invariant every at, found in findings.matches {
      found.stretch.last == candidates[at].1 and is_right(found, source, query)
    }

    prove ends.has(last) and is_tightest(source, query, first, last)
    tick = reader.tick_at(first)
    stretch = Stretch { first, last, ticks: reader.tick_at(last) - tick }
    possession = reader.possession_at(last)
    found = Match { possession, stretch, tick, points: places.points(source, possession, last) }
    prove is_right(found, source, query)
    findings.add(found)
  }

  prove every at, (_, last) in candidates { findings.matches[at].stretch.last == last }
  findings
}

// Returns the first and last slot of each possession's tightest stretch, among those with these
// ends. Leaping back from an end finds the latest start. Only such stretches need trying, since any
// other contains one of them, which is tighter and breaks no rule that the longer one keeps.
//
// It chooses without branching, since which stretch wins can't be foreseen.
simd fn tightest_stretches(
  reader: Reader,
  query: Query,
  wanted: [Marks],
  ends: [Size],
) -> List<(Int, Int)> {
  proved require every later in 0..ends.size {
    every earlier in 0..later { ends[earlier] < ends[later] }
  }

  proved require every last in ends {
    ends_a_match(reader.block, query, none, last)
      and has_wanted_around(wanted, reader.block, query.wanted, last)
  }

  claim are_chosen(result, reader.block, query.wanted, ends, ends.size)

  source = reader.block
  var best = List.filled(ends.size + 2, (0, 0)), count = 0
  var previous = -1, least_ticks = 0, least_events = 0
  for done, last in ends {
    invariant best.size == ends.size + 2 and 0 <= count <= done
    invariant are_chosen(best[1..count + 1], source, query.wanted, ends, done)
    invariant is_last_chosen(previous, (least_ticks, least_events), best, count, source)

    first = leap_back(source, query, wanted, last)
    proof matching.matches_make_sense(source, query, first, last)
    (ticks, events) = (reader.tick_at(last) - reader.tick_at(first), events_apart(first, last))
    number = reader.possession_number_at(last)
    is_new = Int(number != previous)
    wins = -(is_new
      | Int(ticks < least_ticks)
      | (Int(ticks == least_ticks) & Int(events < least_events)))

    // These steps show the prover that the masks choose as `with_end` does with branches. They're
    // about the loop's own variables, so a lemma would only repeat them.
    spec chosen = best[1..count + 1]
    proof chooses_once_more(chosen, source, query.wanted, ends, done)
    prove if count > 0 { chosen[count - 1] == best[count] and best[count].1 < last }
    prove wins
      == if is_new == 1 or not is_as_tight(source, best[count], (first, last)) { -1 } else { 0 }

    // A stretch that loses is put in the spare first place.
    (count, previous) = (count + is_new, number)
    best[choose(wins, count, 0)] = (first, last)
    (least_ticks, least_events) =
      (choose(wins, ticks, least_ticks), choose(wins, events, least_events))
    prove best[1..count + 1] == with_end(chosen, source, (first, last))
  }

  copy best[1..count + 1]
}

// The mask is all 1s to choose `one`, or all 0s to choose `other`.
inline fn choose(mask: Int, one: Int, other: Int) -> Int {
  claim (mask != -1 or result == one) and (mask != 0 or result == other)

  other ^ ((other ^ one) & mask)
}

// Marks the last event of each stretch that keeps the rules, and contains no other. It makes one
// leap at a time, so it's slower than the sieve, but a possession can be of any length.
//
// Its two lemmas show the prover that no match begins at a slot which isn't among the starts.
pub fn find_ends(reader: Reader, places: Landmarks, query: Query) -> Marks {
  proved require places.are_right(reader.block, query) and visits_all(places.visited, reader.block)
  claim are_ends(reader.block, query, none, result)

  source = reader.block
  var ends = Marks.new(source.window_count())
  starts = places.wanted[0].slots()

  // One try settles all the starts that have the same end, or no end, so that a possession's time
  // doesn't grow with the square of its length. Those before `unsettled` need no try of their own.
  var unsettled = 0, possession = Possession { number: 0, start: 0, end: 0 }
  for done, start in starts {
    invariant is_settled(ends, source, query, unsettled)
      and every at in 0..done { starts[at] < unsettled }
    invariant possession.end == 0
      or any tried in 0..unsettled { source.is_possession_at(possession, tried) }

    if start < unsettled { continue }
    proof no_start_is_skipped(ends, starts, places, source, query, unsettled, done)
    if start >= possession.end { possession = reader.possession_at(start) }
    unsettled = try_start(edit ends, reader, places, query, possession, start)
  }

  proof every_start_is_settled(ends, starts, places, source, query, unsettled)
  ends
}

// Marks the earliest end from `start`, if it ends a match. Returns the first slot that this doesn't
// settle.
inline fn try_start(
  edit ends: Marks,
  reader: Reader,
  places: Landmarks,
  query: Query,
  possession: Possession,
  start: Size,
) -> Size {
  proved require places.are_right(reader.block, query) and visits_all(places.visited, reader.block)
  proved require reader.block.is_possession_at(possession, start)
  proved require reader.block.is_one_of(query.wanted[0], start)
  proved require is_settled(ends, reader.block, query, start)
  claim result > start and is_settled(ends, reader.block, query, result)

  source = reader.block
  last = earliest_end(source, places, query, possession, start) else {
    proof later_starts_have_no_end(source, query, possession, start)
    return possession.end
  }

  proof can_leap_back(places, source, query, start, last)
  first = leap_back(source, query, places.wanted, last)
  stretch = Stretch { first, last, ticks: reader.tick_at(last) - reader.tick_at(first) }
  if is_allowed(reader, places, query, stretch) { ends.mark(last) }
  proof earliest_end_settles(ends, old ends, source, query, start, last)
  first + 1
}

// Returns the earliest event by which all the steps have been met in order, in the possession
// that meets the first of them at `start`.
inline fn earliest_end(
  _source: Block,
  places: Landmarks,
  query: Query,
  possession: Possession,
  start: Size,
) -> Size? {
  spec size = query.wanted.size
  proved require _source.is_possession_at(possession, start)
  proved require places.are_right(_source, query) and _source.is_one_of(query.wanted[0], start)
  proved require visits_all(places.visited, _source)
  claim if result is some(last) {
    has_in_order(_source, query.wanted, size, start, last)
      and none_end_before(_source, query.wanted, size, start, last)
      and _source.possession_of(start) == _source.possession_of(last)
  } else {
    none_end_before(_source, query.wanted, size, start, possession.end)
  }

  end = possession.end
  var next = start
  for count, marks in places.wanted {
    invariant start <= next <= end and has_leapt(_source, query.wanted, count, start, next)

    found = marks.first(next, end)

    // Taking the first event that meets this step passes over no earlier end.
    proof first_mark_is_earliest(places, _source, query, count, start, next, found, end)
    next = (try found) + 1
  }

  next - 1
}

// Returns the latest event from which the steps are met in order, where `last` meets the last.
inline fn leap_back(_source: Block, _query: Query, wanted: [Marks], last: Size) -> Size {
  spec start = latest_start(_source, _query.wanted, last)
  proved require start >= 0 and _source.possession_of(start) == _source.possession_of(last)
  proved require has_wanted_around(wanted, _source, _query.wanted, last)
  claim result == start

  var first = last
  for step in reverse 0..wanted.size - 1 {
    invariant start <= first <= last and _source.is_one_of(_query.wanted[step], first)

    earlier = wanted[step].last(0, first) else panic("the leap forward passed this action")
    proof last_mark_leads_on(wanted, _source, _query.wanted, step, first, earlier, last)
    first = earlier
  }

  prove has_in_order(_source, _query.wanted, 1, first, first)
  first
}

// The stretch is the right team's, is within the time limit, and has no action that's been ruled
// out.
inline fn is_allowed(reader: Reader, places: Landmarks, query: Query, stretch: Stretch) -> Bool {
  spec source = reader.block
  spec first = stretch.first
  spec last = stretch.last
  proved require places.are_right(source, query) and visits_possession(places.visited, source, last)
  proved require has_in_order(source, query.wanted, query.wanted.size, first, last)
  proved require source.possession_of(first) == source.possession_of(last)
  proved require stretch.ticks == source.tick_of(last) - source.tick_of(first)
  claim result == is_match(source, query, first, last)

  prove every slot in first..last + 1 {
    places.ruled_out.has(slot) == source.is_one_of(query.ruled_out, slot)
  } by {
    matching.possessions_are_unbroken(source, first, slot, last)
  }

  if query.team is some(only)
      and reader.block.team_in(reader.possession_number_at(stretch.last)) != only {
    return false
  }

  if query.max_ticks is some(limit) and stretch.ticks > limit { return false }
  places.ruled_out.first(stretch.first, stretch.last + 1) is none
}
