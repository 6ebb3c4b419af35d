// Why the sieve's totals count each possession that has a match, and its points, just once.
part of sieve

// Each bit is set if it's marked, or if the next is set and doesn't begin a possession.
spec fn is_spread_back(spread: u64, marks: u64, starts: u64) -> Bool {
  spread == marks | ((spread & ~starts) >> 1)
}

proof fn spreads_to_mark(spread: u64, marks: u64, starts: u64, bit: Int) {
  require is_spread_back(spread, marks, starts), 0 <= bit <= 64
  decreases 64 - bit
  claim has_bit(spread, bit) == any end in bit..64 {
    has_bit(marks, end) and every passed in bit + 1..end + 1 { not has_bit(starts, passed) }
  }

  if bit < 64 { spreads_to_mark(spread, marks, starts, bit + 1) }
}

// `openings` marks the first event of each of a window's possessions that has a match.
spec fn opens_matched(openings: u64, source: Block, query: Query, window: Int) -> Bool {
  every bit in 0..64 {
    slot = 64 * window + bit
    has_bit(openings, bit)
      == (begins_at(source.possessions.starts, slot)
        and is_matched(source, query, source.possession_of(slot)))
  }
}

proof fn opening_is_matched(
  spread: u64,
  source: Block,
  query: Query,
  ends: Marks,
  window: Int,
  bit: Int,
) {
  spec (starts, slot) = (source.possessions.starts, 64 * window + bit)

  require not source.possessions.has_long_possession, are_ends(source, query, none, ends)
  require is_spread_back(spread, ends.at(window), starts.at(window)),
    window >= 0,
    has_bit(starts.at(window), bit)

  claim has_bit(spread, bit)
    == (source.has_event(slot) and is_matched(source, query, source.possession_of(slot)))

  spreads_to_mark(spread, ends.at(window), starts.at(window), bit)
  matching.matched_have_ends(source, query, ends, source.possession_of(slot))
  prove every end in bit..64 {
    if has_bit(ends.at(window), end)
        and (every passed in bit + 1..end + 1 { not has_bit(starts.at(window), passed) }) {
      source.has_event(slot) and is_matched(source, query, source.possession_of(slot))
    }
  } by {
    prove ends.has(64 * window + end) and ends_a_match(source, query, none, 64 * window + end)
    prove every inside in slot + 1..64 * window + end + 1 { not begins_at(starts, inside) } by {
      prove not has_bit(starts.at(window), inside - 64 * window)
    }

    possession_bits.begun_grows(starts, slot + 1, 64 * window + end + 1)
  }

  prove every last in 0..source.slot_count() {
    if ends.has(last)
        and source.has_event(slot)
        and source.possession_of(last) == source.possession_of(slot) {
      has_bit(spread, bit)
    }
  } by {
    prove ends_a_match(source, query, none, last) and begins_at(starts, slot)
    if last < slot { possession_bits.begun_grows(starts, last + 1, slot) }
    matching.short_possessions_fit(source, slot, last)
    prove has_bit(ends.at(window), last % 64)
  }
}

proof fn openings_are_matched(spread: u64, source: Block, query: Query, ends: Marks, window: Int) {
  spec starts = source.possessions.starts.at(window)

  require not source.possessions.has_long_possession, are_ends(source, query, none, ends)
  require is_spread_back(spread, ends.at(window), starts), window >= 0

  claim opens_matched(spread & starts, source, query, window)

  prove every bit in 0..64 {
    slot = 64 * window + bit
    has_bit(spread & starts, bit)
      == (begins_at(source.possessions.starts, slot)
        and is_matched(source, query, source.possession_of(slot)))
  } by {
    if has_bit(starts, bit) { opening_is_matched(spread, source, query, ends, window, bit) }
  }
}

// How many of the possessions that begin before a slot have a match.
spec fn matched_before(source: Block, query: Query, slot: Int) -> Int {
  matched_count(source, query, begun_before(source.possessions.starts, slot))
}

proof fn openings_are_counted(openings: u64, source: Block, query: Query, window: Int, bit: Int) {
  require opens_matched(openings, source, query, window), window >= 0, 0 <= bit <= 64
  decreases bit
  claim matched_before(source, query, 64 * window + bit)
    == matched_before(source, query, 64 * window) + ones_below(openings, bit)

  if bit > 0 {
    openings_are_counted(openings, source, query, window, bit - 1)
  }
}

// How many possessions have a match, in each window.
spec fn matched_by_window(source: Block, query: Query, count: Int) -> [Int] {
  decreases count
  claim result.size == max(count, 0)
  claim every window in 0..count {
    result[window]
      == matched_before(source, query, 64 * (window + 1))
        - matched_before(source, query, 64 * window)
  }

  claim result.sum() == matched_before(source, query, 64 * count)

  if count <= 0 { return [] }
  matched_by_window(source, query, count - 1)
    + [matched_before(source, query, 64 * count) - matched_before(source, query, 64 * (count - 1))]
}

// `events` marks a window's events whose possession has a match. Its other bits don't matter.
spec fn covers_matched(events: u64, source: Block, query: Query, window: Int) -> Bool {
  every bit in 0..64 {
    slot = 64 * window + bit
    if source.has_event(slot) {
      has_bit(events, bit) == is_matched(source, query, source.possession_of(slot))
    }
  }
}

proof fn events_are_matched(
  events: u64,
  openings: u64,
  source: Block,
  query: Query,
  window: Int,
  end: Int,
) {
  spec starts = source.possessions.starts

  require opens_matched(openings, source, query, window),
    is_spread_on(events, openings, starts.at(window))
  require window >= 0, has_bit(starts.at(window), 0), 0 <= end <= 64
  decreases end

  claim every bit in 0..end {
    slot = 64 * window + bit
    if source.has_event(slot) {
      has_bit(events, bit) == is_matched(source, query, source.possession_of(slot))
    }
  }

  if end > 0 {
    spec (bit, slot) = (end - 1, 64 * window + end - 1)
    events_are_matched(events, openings, source, query, window, bit)
  }
}

proof fn window_is_tallied(source: Block, query: Query, ends: Marks, window: Int) {
  spec starts = source.possessions.starts.at(window)
  spec openings = spread_back(ends.at(window), starts) & starts

  require not source.possessions.has_long_possession, are_ends(source, query, none, ends)
  require 0 <= window < source.slot_count() / 64

  claim openings.count_ones()
    == matched_before(source, query, 64 * (window + 1)) - matched_before(source, query, 64 * window)
  claim covers_matched(spread_on(openings, starts), source, query, window)

  openings_are_matched(spread_back(ends.at(window), starts), source, query, ends, window)
  openings_are_counted(openings, source, query, window, 64)
  bit_counts.counts_all(openings)
  events_are_matched(spread_on(openings, starts), openings, source, query, window, 64)
}

proof fn batch_is_tallied(
  counts: Row,
  events: Row,
  source: Block,
  query: Query,
  ends: Marks,
  batch: Batch,
) {
  require not source.possessions.has_long_possession, are_ends(source, query, none, ends)
  require every k in 0..lanes { 0 <= batch.window(k) < source.slot_count() / 64 }
  require every k in 0..lanes {
    starts = source.possessions.starts.at(batch.window(k))
    openings = spread_back(ends.at(batch.window(k)), starts) & starts
    counts[k] == openings.count_ones() and events[k] == spread_on(openings, starts)
  }

  claim every k in 0..lanes {
    first = 64 * batch.window(k)
    counts[k] == matched_before(source, query, first + 64) - matched_before(source, query, first)
      and covers_matched(events[k], source, query, batch.window(k))
  } by {
    window_is_tallied(source, query, ends, batch.window(k))
  }
}

// The first few batches have the events of the possessions that match, and no other window has any.
spec fn has_matched_events(
  matched: Marks,
  source: Block,
  query: Query,
  visited: Windows,
  batch_count: Int,
) -> Bool {
  matched.words.size == visited.total
    and matched.at(visited.total - 1) == 0
    and every window in 0..visited.total {
      if visited.reaches(window, batch_count) {
        covers_matched(matched.at(window), source, query, window)
      } else {
        matched.at(window) == 0
      }
    }
}

// A window that needn't be visited, or the last, adds nothing.
proof fn other_windows_are_unmatched(
  source: Block,
  query: Query,
  ends: Marks,
  visited: Windows,
  window: Int,
) {
  require not source.possessions.has_long_possession, are_ends(source, query, none, ends)
  require visits_matches(visited, source, query), 0 <= window < visited.total
  require not visited.visits(window) or window == visited.total - 1
  claim ends.at(window) == 0 and covers_matched(0, source, query, window)
  claim matched_before(source, query, 64 * (window + 1))
    == matched_before(source, query, 64 * window)

  prove every bit in 0..64 { not has_bit(ends.at(window), bit) } by {
    prove ends.has(64 * window + bit) and ends_a_match(source, query, none, 64 * window + bit)
  }

  bit_counts.are_apart(ends.at(window), ends.at(window))
  openings_are_matched(0, source, query, ends, window)
  openings_are_counted(0, source, query, window, 64)
  events_are_matched(0, 0, source, query, window, 64)
}

proof fn unvisited_windows_are_unmatched(
  source: Block,
  query: Query,
  ends: Marks,
  visited: Windows,
) {
  require not source.possessions.has_long_possession, are_ends(source, query, none, ends)
  require visits_matches(visited, source, query)
  claim every window in 0..visited.total {
    if not visited.visits(window) or window == visited.total - 1 {
      ends.at(window) == 0
        and matched_by_window(source, query, visited.total)[window] == 0
        and covers_matched(0, source, query, window)
    }
  } by {
    other_windows_are_unmatched(source, query, ends, visited, window)
  }
}

// The points that the first `count` possessions scored before the slot `end`, if they have a match.
spec fn matched_points_before(source: Block, query: Query, count: Int, end: Int) -> Int {
  decreases count
  claim if end == source.slot_count() { result == matched_points(source, query, count) }
  claim if end <= 0 { result == 0 }

  if count <= 0 { return 0 }
  own = if is_matched(source, query, count - 1) { points_in(source, count - 1, end) } else { 0 }
  matched_points_before(source, query, count - 1, end) + own
}

// An event's points go to just one possession.
proof fn event_is_added_once(source: Block, query: Query, count: Int, slot: Int) {
  require slot >= 0
  decreases count

  spec possession = source.possession_of(slot)
  spec is_added = 0 <= possession < count and is_matched(source, query, possession)
  claim matched_points_before(source, query, count, slot + 1)
    == matched_points_before(source, query, count, slot)
      + if is_added { source.actions.points_at(slot) } else { 0 }

  if count > 0 { event_is_added_once(source, query, count - 1, slot) }
}

proof fn marked_points_are_matched(matched: Marks, source: Block, query: Query, end: Int) {
  require every window in 0..source.slot_count() / 64 {
    covers_matched(matched.at(window), source, query, window)
  }

  require end <= source.slot_count()
  decreases end
  claim source.actions.marked_points(matched, end)
    == matched_points_before(source, query, source.possessions.count, end)

  if end > 0 {
    spec slot = end - 1
    marked_points_are_matched(matched, source, query, slot)
    event_is_added_once(source, query, source.possessions.count, slot)
    if source.has_event(slot) {
      possession_bits.events_are_in_possessions(source.possessions.starts, slot)
      prove covers_matched(matched.at(slot / 64), source, query, slot / 64)
    }
  }
}
