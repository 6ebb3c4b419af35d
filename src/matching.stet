// A query, and what it means for a stretch to match it. The spec functions are the rules in
// NOTES.md, put as plainly as they can be, and the search is proved against them. They go by each
// event's action, tick, possession and team, and say nothing of marks, windows or leaps.
part proofs/choices, proofs/matching, proofs/teams

import ./action { Action, Choices }
import ./block { Block }
import ./clock_bits
import ./possession_bits
import ./team { Team }
import ./windows { Marks }

pub data Query {
  wanted: List<Choices>,
  ruled_out: List<Action> = [],
  max_ticks: Int? = none,
  team: Team? = none,
} where wanted.size > 0

// Returns the first of the steps' choices that's also ruled out.
pub fn first_clash(wanted: [Choices], ruled_out: [Action]) -> Action? {
  claim (result is none) == are_apart(wanted, ruled_out)

  for choices in wanted {
    if choices.first_where(action => ruled_out.has(action)) is some(action) { return action }
  }

  none
}

// No step has a choice that's ruled out.
pub spec fn are_apart(wanted: [Choices], ruled_out: [Action]) -> Bool {
  every choices in wanted {
    every action in choices { not ruled_out.has(action) }
  }
}

// The events from the slot `first` to the slot `last`, including both, are a match.
pub spec fn is_match(source: Block, query: Query, first: Int, last: Int) -> Bool {
  has_in_order(source, query.wanted, query.wanted.size, first, last)
    and source.possession_of(first) == source.possession_of(last)
    and is_searched(source, query.team, source.possession_of(last))
    and is_within(source, query.max_ticks, first, last)
    and every slot in first..last + 1 { not source.is_one_of(query.ruled_out, slot) }
}

// With no team, every possession is searched. A block's possessions are numbered from 0.
pub spec fn is_searched(source: Block, only: Team?, possession: Int) -> Bool {
  only is none or source.team_of(possession) == only
}

// How many of the block's first `count` possessions are searched.
pub spec fn searched_count(source: Block, only: Team?, count: Int) -> Int {
  decreases count
  claim if only is none { result == max(count, 0) }

  if count <= 0 { return 0 }
  searched_count(source, only, count - 1) + Int(is_searched(source, only, count - 1))
}

// The first `count` steps are met in order, each by an event of its own, beginning at `first` and
// ending at `last`.
pub spec fn has_in_order(
  source: Block,
  wanted: [Choices],
  count: Int,
  first: Int,
  last: Int,
) -> Bool {
  decreases count
  claim if result { 1 <= count <= wanted.size and 0 <= first <= last }
  claim if result {
    source.is_one_of(wanted[0], first) and source.is_one_of(wanted[count - 1], last)
  }

  if not (1 <= count <= wanted.size) or not source.is_one_of(wanted[count - 1], last) {
    return false
  }

  if count == 1 { return first == last }
  any before in first..last { has_in_order(source, wanted, count - 1, first, before) }
}

pub spec fn is_within(source: Block, limit: Int?, first: Int, last: Int) -> Bool {
  limit is not some(ticks) or source.tick_of(last) - source.tick_of(first) <= ticks
}

pub spec fn has_no_match(source: Block, query: Query) -> Bool {
  every last in 0..source.slot_count() {
    every first in 0..last + 1 { not is_match(source, query, first, last) }
  }
}

// Some stretch of this possession is a match.
pub spec fn is_matched(source: Block, query: Query, possession: Int) -> Bool {
  opaque

  any last in 0..source.slot_count() {
    source.possession_of(last) == possession
      and any first in 0..last + 1 { is_match(source, query, first, last) }
  }
}

// How many of the block's first `count` possessions have a match.
pub spec fn matched_count(source: Block, query: Query, count: Int) -> Int {
  decreases count
  claim 0 <= result <= max(count, 0)

  if count <= 0 { return 0 }
  matched_count(source, query, count - 1) + Int(is_matched(source, query, count - 1))
}

// The points of those possessions, with each one's counted once.
pub spec fn matched_points(source: Block, query: Query, count: Int) -> Int {
  decreases count

  if count <= 0 { return 0 }
  own = if is_matched(source, query, count - 1) {
    points_in(source, count - 1, source.slot_count())
  } else {
    0
  }

  matched_points(source, query, count - 1) + own
}

// The points that a possession's events scored, before the slot `end`.
pub spec fn points_in(source: Block, possession: Int, end: Int) -> Int {
  decreases end

  if end <= 0 { return 0 }
  own = if source.possession_of(end - 1) == possession {
    source.actions.points_at(end - 1)
  } else {
    0
  }

  points_in(source, possession, end - 1) + own
}

// The points that the events of all the searched possessions scored, before the slot `end`.
pub spec fn points_before(source: Block, only: Team?, end: Int) -> Int {
  decreases end

  if end <= 0 { return 0 }
  own = if is_searched(source, only, source.possession_of(end - 1)) {
    source.actions.points_at(end - 1)
  } else {
    0
  }

  points_before(source, only, end - 1) + own
}

// One stretch took less time than another, or as long and fewer events, or as many and is no later.
pub spec fn is_as_tight(source: Block, one: (Int, Int), other: (Int, Int)) -> Bool {
  (ticks, other_ticks) = (
    source.tick_of(one.1) - source.tick_of(one.0),
    source.tick_of(other.1) - source.tick_of(other.0),
  )
  (events, other_events) = (events_after_first(one.0, one.1), events_after_first(other.0, other.1))
  if ticks != other_ticks { return ticks < other_ticks }
  if events != other_events { return events < other_events }
  one.1 <= other.1
}

// How many events follow the first, in a stretch of one possession (see `slots_count_events`).
pub spec fn events_after_first(first: Int, last: Int) -> Int {
  (last - last / 64) - (first - first / 64)
}

// It's a match, and no other in its possession is tighter.
pub spec fn is_tightest(source: Block, query: Query, first: Int, last: Int) -> Bool {
  is_match(source, query, first, last) and every end in 0..source.slot_count() {
    every start in 0..end + 1 {
      if is_match(source, query, start, end)
          and source.possession_of(end) == source.possession_of(last) {
        is_as_tight(source, (first, last), (start, end))
      }
    }
  }
}
