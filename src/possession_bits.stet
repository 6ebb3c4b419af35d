// Packs possessions into windows, and marks where each one starts.
//
// A window's word has a 1 for each event that begins a possession, and a last 1 just after its
// events. It holds whole possessions, unless one is too long for any window. That one goes on in
// the next window, whose lowest bit is then 0.
import ./events { openings_from }
import ./rows { lanes, low_bits }
import ./windows { SavedBits, window_capacity }

// The slots in `start..end`. A season's possessions are numbered from 0.
pub data Possession { number: Size, start: Size, end: Size }

// A window that's to be written: its first event, and its word.
pub data Span { first: Size, starts: u64 }

const empty_window: u64 = 1

pub inline fn window_size(starts: u64) -> Int {
  claim 0 <= result <= window_capacity and (starts == 0 or has_bit(starts, result))
  claim every bit in 0..64 {
    if has_bit(starts, bit) { bit <= result }
  }

  63 - (starts | 1).leading_zeros()
}

pub spec fn has_event(starts: SavedBits, slot: Int) -> Bool {
  slot >= 0 and slot % 64 < window_size(starts.at(slot / 64))
}

// Returns a 1 for each slot that has an event.
pub inline fn occupied(starts: u64) -> u64 {
  claim every bit in 0..64 { has_bit(result, bit) == (bit < window_size(starts)) }

  (u64.max_value() >> 1) >> (starts | 1).leading_zeros()
}

// Packs a block's worth of the possessions that `openings` marks, from the event `start` on. That's
// all of them, or those before one that's too long for a window. That one gets a block of its own,
// as such blocks are slower to search.
//
// The spans count events from `start`. Empty windows fill up the last row, and there's always at
// least one.
pub simd fn pack(openings: [u64], start: Size) -> List<Span> {
  var spans = List<Span>(), first = 0, starts = openings_from(openings, start)
  if starts & 1 == 0 { panic("a block begins with a possession") }

  if starts == empty_window {
    while starts <= 1 {
      spans.push(Span { first, starts: starts | (u64(1) << window_capacity) })
      first += window_capacity
      starts = openings_from(openings, start + first)
    }

    spans.push(Span { first, starts: u64(1) << starts.trailing_zeros() })
    first += starts.trailing_zeros()
  } else {
    while starts > empty_window {
      spans.push(Span { first, starts })
      first += window_size(starts)
      starts = openings_from(openings, start + first)
    }
  }

  spans.grow_to((spans.size + 1).round_up(lanes), Span { first, starts: empty_window })
  spans
}

pub type PossessionBits {
  pub readonly starts: SavedBits,
  pub readonly count: Size,
  pub readonly has_long_possession: Bool,
}

// Returns none unless every event is in a possession, and the last window is empty.
pub simd fn PossessionBits.of(starts: SavedBits) -> PossessionBits? {
  size = starts.word_count()
  if size == 0 or size % lanes != 0 { return none }
  if starts.word(0) & 1 == 0 or starts.word(size - 1) != empty_window { return none }

  var ones = rows.zeros, in_all = [u64.max_value(); lanes]
  for first in 0..size by lanes {
    row = starts.row(first)
    for k in 0..lanes { ones[k] +%= u64(row[k].count_ones()) }
    for k in 0..lanes { in_all[k] &= row[k] }
  }

  has_long_possession = in_all.any(word => word & 1 == 0)
  if has_long_possession {
    for window in 1..size {
      word = starts.word(window)
      follows_full_window = window_size(starts.word(window - 1)) == window_capacity
      if word == 0 or (word & 1 == 0 and not follows_full_window) { return none }
    }
  }

  PossessionBits { starts, count: Int(ones.sum()) - size, has_long_possession }
}

// Finds possessions by their slots. It takes a pass over the windows to make.
pub type PossessionIndex { starts: SavedBits, numbers: List<Size> }

pub simd fn PossessionBits.index(self, first_number: Size) -> PossessionIndex {
  var numbers: List<Size> = List.filled(@starts.word_count(), 0), number = first_number
  for window in 0..numbers.size {
    numbers[window] = number
    number += @starts.word(window).count_ones() - 1
  }

  PossessionIndex { starts: @starts, numbers }
}

// Returns the slot of the first event from `slot` on.
pub fn PossessionIndex.next_event(self, slot: Size) -> Size? {
  if slot % 64 < window_size(@starts.word(slot / 64)) { return slot }
  for window in slot / 64 + 1..@starts.word_count() {
    if @starts.word(window) != empty_window { return 64 * window }
  }

  none
}

pub inline fn PossessionIndex.number_at(self, slot: Size) -> Int {
  @numbers[slot / 64] + (@starts.word(slot / 64) <<% (63 - slot % 64)).count_ones() - 1
}

// Returns the possession of the event in this slot.
pub inline fn PossessionIndex.at(self, slot: Size) -> Possession {
  up_to_slot = u64.max_value() >> (63 - slot % 64)
  var first = slot / 64, before = @starts.word(first) & up_to_slot
  while before == 0 {
    first -= 1
    before = @starts.word(first) & low_bits(window_capacity)
  }

  var last = slot / 64, after = @starts.word(last) & ~up_to_slot
  while after == u64(1) << window_capacity and @starts.word(last + 1) & 1 == 0 {
    last += 1
    after = @starts.word(last)
  }

  Possession {
    number: @number_at(slot),
    start: 64 * first + 63 - before.leading_zeros(),
    end: 64 * last + after.trailing_zeros(),
  }
}
