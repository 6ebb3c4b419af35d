// Why a possession's number and bounds follow from the bits around one of its events.
part of possession_bits

pub proof fn begun_grows(starts: SavedBits, start: Int, end: Int) {
  require start <= end
  decreases end - start
  claim 0 <= begun_before(starts, end) - begun_before(starts, start) <= end - start
  claim (begun_before(starts, end) == begun_before(starts, start))
    == every slot in start..end { not begins_at(starts, slot) }

  if start < end { begun_grows(starts, start, end - 1) }
}

pub proof fn begun_in_window(starts: SavedBits, window: Int, bit: Int) {
  spec word = starts.at(window)

  require window >= 0, 0 <= bit <= 64
  decreases bit

  claim begun_before(starts, 64 * window + bit)
    == begun_before(starts, 64 * window) + ones_below(word, min(bit, window_size(word)))

  if bit > 0 { begun_in_window(starts, window, bit - 1) }
}

pub proof fn begun_by_word(starts: SavedBits, window: Int) {
  spec word = starts.at(window)

  require window >= 0

  claim if word != 0 {
    begun_before(starts, 64 * (window + 1))
      == begun_before(starts, 64 * window) + word.count_ones() - 1
  }

  begun_in_window(starts, window, 64)
  bit_counts.counts_just_below(word, window_size(word) + 1)
}

// How many bits the first few words have.
spec fn ones_before(starts: SavedBits, window: Int) -> Int {
  decreases window
  claim 0 <= result <= 64 * max(window, 0)

  if window <= 0 {
    0
  } else {
    ones_before(starts, window - 1) + starts.at(window - 1).count_ones()
  }
}

proof fn ones_count_possessions(starts: SavedBits, end: Int) {
  require end >= 0, every window in 0..end { starts.at(window) != 0 }
  decreases end
  claim begun_before(starts, 64 * end) == ones_before(starts, end) - end

  if end > 0 {
    ones_count_possessions(starts, end - 1)
    begun_by_word(starts, end - 1)
  }
}

// The first event of a window that doesn't go on from the one before begins a possession.
proof fn begun_since_window(starts: SavedBits, window: Int, slot: Int) {
  require is_packed(starts), window >= 0, has_bit(starts.at(window), 0)
  require slot >= 64 * window, has_event(starts, slot)
  decreases slot - 64 * window
  claim begun_before(starts, slot + 1) > begun_before(starts, 64 * window)

  if has_event(starts, 64 * window) {
    begun_grows(starts, 64 * window, slot + 1)
  } else {
    begun_since_window(starts, window + 1, slot)
    begun_grows(starts, 64 * window, 64 * (window + 1))
  }
}

pub proof fn events_are_in_possessions(starts: SavedBits, slot: Int) {
  require is_packed(starts), has_event(starts, slot)
  claim 0 <= possession_of(starts, slot) < begun_before(starts, 64 * (starts.bytes.size / 8))
  claim slot < 64 * (starts.bytes.size / 8 - 1)

  begun_since_window(starts, 0, slot)
}

proof fn bounds_hold_possession(starts: SavedBits, slot: Int, start: Int, end: Int, other: Int) {
  require is_packed(starts), start <= slot < end, begins_at(starts, start), has_event(starts, other)
  require every inside in start + 1..end { not begins_at(starts, inside) }
  require starts.has(end), end % 64 < window_capacity or has_bit(starts.at(end / 64 + 1), 0)
  claim (start <= other < end) == (possession_of(starts, other) == possession_of(starts, slot))

  begun_grows(starts, start + 1, slot + 1)
  begun_grows(starts, start + 1, end)
  if other < start {
    begun_grows(starts, other + 1, start)
  } else if other >= end and has_event(starts, end) {
    begun_grows(starts, end, other + 1)
  } else if other >= end {
    prove other / 64 > end / 64 and other / 64 < starts.bytes.size / 8
    begun_since_window(starts, end / 64 + 1, other)
    begun_grows(starts, end, 64 * (end / 64 + 1))
  }
}

proof fn nearest_starts_are_bounds(starts: SavedBits, slot: Int, start: Int, end: Int) {
  require is_packed(starts), start <= slot < end, begins_at(starts, start)
  require every inside in start + 1..end { not begins_at(starts, inside) }
  require starts.has(end), end % 64 < window_capacity or has_bit(starts.at(end / 64 + 1), 0)
  claim are_bounds(start, end, starts, slot)

  prove every other in 0..8 * starts.bytes.size {
    if has_event(starts, other) {
      (start <= other < end) == (possession_of(starts, other) == possession_of(starts, slot))
    }
  } by {
    bounds_hold_possession(starts, slot, start, end, other)
  }
}
