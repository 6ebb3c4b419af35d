// What follows from the rules, whatever the search does.
part of matching

// The latest event before `end` from which the steps lead to `last`, or -1.
spec fn start_before(source: Block, wanted: [Choices], last: Int, end: Int) -> Int {
  decreases end
  claim result == -1 or has_in_order(source, wanted, wanted.size, result, last)
  claim every first in 0..end {
    if has_in_order(source, wanted, wanted.size, first, last) { first <= result }
  }

  if end <= 0 { return -1 }
  if has_in_order(source, wanted, wanted.size, end - 1, last) { return end - 1 }
  start_before(source, wanted, last, end - 1)
}

// Of the stretches that end at `last`, the tightest begins here.
pub spec fn latest_start(source: Block, wanted: [Choices], last: Int) -> Int {
  opaque

  claim result == -1 or has_in_order(source, wanted, wanted.size, result, last)
  claim every first in 0..last + 1 {
    if has_in_order(source, wanted, wanted.size, first, last) { first <= result }
  }

  start_before(source, wanted, last, last + 1)
}

// The tightest stretch that ends at `last` is a match, and is within a second limit too.
pub spec fn ends_a_match(source: Block, query: Query, limit: Int?, last: Int) -> Bool {
  first = latest_start(source, query.wanted, last)
  is_match(source, query, first, last) and is_within(source, limit, first, last)
}

// A stretch that lies inside `first..=last` ends at one of the marks.
pub spec fn holds_an_end(
  source: Block,
  wanted: [Choices],
  ends: Marks,
  first: Int,
  last: Int,
) -> Bool {
  any end in first..last + 1 { ends.has(end) and latest_start(source, wanted, end) >= first }
}

// Each mark ends a match that's within the limit, and each such match holds one that's marked.
pub spec fn are_ends(source: Block, query: Query, limit: Int?, ends: Marks) -> Bool {
  (every last in 0..64 * ends.words.size {
    if ends.has(last) { ends_a_match(source, query, limit, last) }
  })
    and every last in 0..source.slot_count() {
      every first in 0..last + 1 {
        if is_match(source, query, first, last) and is_within(source, limit, first, last) {
          holds_an_end(source, query.wanted, ends, first, last)
        }
      }
    }
}

pub proof fn possessions_are_unbroken(source: Block, first: Int, inside: Int, last: Int) {
  require first <= inside <= last, source.possession_of(first) == source.possession_of(last)
  claim source.possession_of(inside) == source.possession_of(last)

  possession_bits.begun_grows(source.possessions.starts, first + 1, inside + 1)
  possession_bits.begun_grows(source.possessions.starts, inside + 1, last + 1)
}

// A stretch that lies inside a match is a match too, and is at least as tight.
pub proof fn inner_stretch_matches(
  source: Block,
  query: Query,
  first: Int,
  last: Int,
  start: Int,
  end: Int,
) {
  require is_match(source, query, first, last), first <= start, end <= last
  require has_in_order(source, query.wanted, query.wanted.size, start, end)
  claim is_match(source, query, start, end)
    and source.possession_of(end) == source.possession_of(last)
  claim source.tick_of(end) - source.tick_of(start) <= source.tick_of(last) - source.tick_of(first)
  claim is_as_tight(source, (start, end), (first, last))

  possessions_are_unbroken(source, first, start, last)
  possessions_are_unbroken(source, first, end, last)
  clock_bits.ticks_grow(source.clock, source.possessions.starts, first, start)
  clock_bits.ticks_grow(source.clock, source.possessions.starts, end, last)
}

// A stretch has an event for each step, even for steps that share an action.
pub proof fn stretch_has_room(source: Block, wanted: [Choices], count: Int, first: Int, last: Int) {
  require has_in_order(source, wanted, count, first, last)
  decreases count
  claim events_after_first(first, last) >= count - 1
  claim every step in 0..count {
    any slot in first..last + 1 { source.is_one_of(wanted[step], slot) }
  }

  if count > 1 {
    spec before = step_back(source, wanted, count, first, last)
    stretch_has_room(source, wanted, count - 1, first, before)
  }
}

// Where the step before the last one is met, in a stretch that meets them in order.
pub spec fn step_back(source: Block, wanted: [Choices], count: Int, first: Int, last: Int) -> Int {
  opaque

  claim if count > 1 and has_in_order(source, wanted, count, first, last) {
    result < last and has_in_order(source, wanted, count - 1, first, result)
  }

  for before in first..last {
    invariant every tried in first..before {
      not has_in_order(source, wanted, count - 1, first, tried)
    }

    if has_in_order(source, wanted, count - 1, first, before) { return before }
  }

  -1
}

// What a match can never be, whatever was asked for.
pub proof fn matches_make_sense(source: Block, query: Query, first: Int, last: Int) {
  require is_match(source, query, first, last)
  claim 0 <= source.possession_of(last) < source.possessions.count
  claim last < source.slot_count() - 64

  // No possession begins inside it.
  claim every slot in first + 1..last + 1 {
    not possession_bits.begins_at(source.possessions.starts, slot)
  }

  // Its time isn't negative, so it doesn't meet a limit by running backward.
  claim 0 <= source.tick_of(last) - source.tick_of(first) <= 1 << 56

  // Each step is met by an action that isn't ruled out.
  claim every choices in query.wanted {
    any action in choices { not query.ruled_out.has(action) }
  }

  claim events_after_first(first, last) >= query.wanted.size - 1
  claim is_matched(source, query, source.possession_of(last))

  spec starts = source.possessions.starts
  possession_bits.events_are_in_possessions(starts, last)
  possession_bits.begun_grows(starts, first + 1, last + 1)
  clock_bits.ticks_grow(source.clock, starts, first, last)
  clock_bits.ticks_fit(source.clock, starts, last)
  stretch_has_room(source, query.wanted, query.wanted.size, first, last)
}

// Unless a block has a long possession, each of its possessions lies in one window.
pub proof fn short_possessions_fit(source: Block, first: Int, last: Int) {
  require not source.possessions.has_long_possession, source.has_event(last), 0 <= first <= last
  require source.possession_of(first) == source.possession_of(last)
  claim first / 64 == last / 64
  claim every bit in first % 64 + 1..last % 64 + 1 {
    not has_bit(source.possessions.starts.at(last / 64), bit)
  }

  spec starts = source.possessions.starts
  possession_bits.begun_grows(starts, first + 1, last + 1)
  prove possession_bits.begins_at(starts, 64 * (last / 64))
  prove every bit in first % 64 + 1..last % 64 + 1 { not has_bit(starts.at(last / 64), bit) } by {
    prove not possession_bits.begins_at(starts, 64 * (last / 64) + bit)
  }
}

spec fn events_before(source: Block, slot: Int) -> Int {
  decreases slot

  if slot <= 0 {
    0
  } else {
    events_before(source, slot - 1) + Int(source.has_event(slot - 1))
  }
}

// Counting slots, less the one that ends each window, counts a possession's events.
pub proof fn slots_count_events(source: Block, first: Int, last: Int) {
  require source.has_event(first), source.has_event(last), first <= last
  require source.possession_of(first) == source.possession_of(last)
  decreases last - first
  claim events_after_first(first, last)
    == events_before(source, last) - events_before(source, first)

  if first < last {
    spec starts = source.possessions.starts
    spec before = if last % 64 == 0 { last - 2 } else { last - 1 }
    possession_bits.begun_grows(starts, first + 1, last + 1)
    prove not possession_bits.begins_at(starts, last)
      and possession_bits.follows_on(starts, last / 64)
    possessions_are_unbroken(source, first, before, last)
    slots_count_events(source, first, before)
  }
}

// A possession has a match just if it has one of the ends.
pub proof fn matched_have_ends(source: Block, query: Query, ends: Marks, possession: Int) {
  require are_ends(source, query, none, ends)

  spec has_end = any end in 0..source.slot_count() {
    ends.has(end) and source.possession_of(end) == possession
  }

  claim is_matched(source, query, possession) == has_end

  prove every last in 0..source.slot_count() {
    every first in 0..last + 1 {
      if is_match(source, query, first, last) and source.possession_of(last) == possession {
        has_end
      }
    }
  } by {
    prove holds_an_end(source, query.wanted, ends, first, last)
    prove every inside in first..last + 1 { source.possession_of(inside) == possession }
  }
}

pub proof fn sheet_counts_searched(source: Block, wanted: Team, count: Int) {
  decreases count
  claim searched_count(source, wanted, count)
    == if source.sheet is some(sheet) { sheet.count_before(wanted, count) } else { 0 }

  if count > 0 { sheet_counts_searched(source, wanted, count - 1) }
}
