// Packs possessions into windows, and marks where each one starts.
//
// A window's word has a 1 for each event that begins a possession, and a last 1 just after its
// events. It holds whole possessions, unless one is too long for any window. That one goes on in
// the next window, whose lowest bit is then 0.
part proofs/possession_bits

import ./bit_counts { ones_below }
import ./events { openings_from }
import ./rows { lanes, low_bits, row_of }
import ./windows { SavedBits, window_capacity }

// The slots in `start..end`. A season's possessions are numbered from 0.
pub data Possession { number: Size, start: Size, end: Size }

// A window that's to be written: its first event, and its word.
pub data Span { first: Size, starts: u64 }

const empty_window: u64 = 1

pub inline fn window_size(starts: u64) -> Int {
  claim 0 <= result <= window_capacity and (starts == 0 or has_bit(starts, result))
  claim every bit in 0..64 {
    if has_bit(starts, bit) { bit <= result }
  }

  63 - (starts | 1).leading_zeros()
}

pub spec fn has_event(starts: SavedBits, slot: Int) -> Bool {
  slot >= 0 and slot % 64 < window_size(starts.at(slot / 64))
}

pub spec fn begins_at(starts: SavedBits, slot: Int) -> Bool {
  has_event(starts, slot) and starts.has(slot)
}

pub spec fn begun_before(starts: SavedBits, slot: Int) -> Int {
  decreases slot
  claim 0 <= result <= max(slot, 0)

  if slot <= 0 {
    0
  } else {
    begun_before(starts, slot - 1) + Int(begins_at(starts, slot - 1))
  }
}

// What the bits mean: an event is in the last possession that has begun. This numbers a block's
// possessions from 0. Every claim about possessions is in these terms.
pub spec fn possession_of(starts: SavedBits, slot: Int) -> Int {
  begun_before(starts, slot + 1) - 1
}

// The window begins with a possession, or goes on from a full one.
pub spec fn follows_on(starts: SavedBits, window: Int) -> Bool {
  has_bit(starts.at(window), 0)
    or (starts.at(window) != 0 and window_size(starts.at(window - 1)) == window_capacity)
}

// Every event is in a possession, and the last window is empty.
pub spec fn is_packed(starts: SavedBits) -> Bool {
  size = starts.bytes.size / 8
  size % lanes == 0
    and starts.at(size - 1) == empty_window
    and every window in 0..size { follows_on(starts, window) }
}

// Returns a 1 for each slot that has an event.
pub inline fn occupied(starts: u64) -> u64 {
  claim every bit in 0..64 { has_bit(result, bit) == (bit < window_size(starts)) }

  (u64.max_value() >> 1) >> (starts | 1).leading_zeros()
}

// A start's bit is that of `openings`, and any other is the same as the one before it.
pub spec fn is_spread_on(events: u64, openings: u64, starts: u64) -> Bool {
  events == openings | ((events <<% 1) & ~starts)
}

// Also marks the rest of each opening's possession, which a carry from the opening runs over.
pub inline fn spread_on(openings: u64, starts: u64) -> u64 {
  claim if openings & ~starts == 0 { is_spread_on(result, openings, starts) } by bits
  claim if openings == 0 { result == 0 }

  openings | ~(starts | (~starts +% (openings <<% 1)))
}

// Packs a block's worth of the possessions that `openings` marks, from the event `start` on. That's
// all of them, or those before one that's too long for a window. That one gets a block of its own,
// as such blocks are slower to search.
//
// The spans count events from `start`. Empty windows fill up the last row, and there's always at
// least one.
pub simd fn pack(openings: [u64], start: Size) -> List<Span> {
  var spans = List<Span>(), first = 0, starts = openings_from(openings, start)
  if starts & 1 == 0 { panic("a block begins with a possession") }

  if starts == empty_window {
    while starts <= 1 {
      spans.push(Span { first, starts: starts | (u64(1) << window_capacity) })
      first += window_capacity
      starts = openings_from(openings, start + first)
    }

    spans.push(Span { first, starts: u64(1) << starts.trailing_zeros() })
    first += starts.trailing_zeros()
  } else {
    while starts > empty_window {
      spans.push(Span { first, starts })
      first += window_size(starts)
      starts = openings_from(openings, start + first)
    }
  }

  spans.grow_to((spans.size + 1).round_up(lanes), Span { first, starts: empty_window })
  spans
}

pub type PossessionBits {
  pub readonly starts: SavedBits,
  pub readonly count: Size,
  pub readonly has_long_possession: Bool,
}
  claim is_packed(@starts)
  claim @count == begun_before(@starts, 64 * (@starts.bytes.size / 8))
  claim @has_long_possession
    or every window in 0..@starts.bytes.size / 8 { has_bit(@starts.at(window), 0) }

// Returns none unless every event is in a possession, and the last window is empty.
pub simd fn PossessionBits.of(starts: SavedBits) -> PossessionBits? {
  claim if result is some(bits) { identical(bits.starts, starts) }

  size = starts.word_count()
  if size == 0 or size % lanes != 0 { return none }
  if starts.word(0) & 1 == 0 or starts.word(size - 1) != empty_window { return none }

  var ones = rows.zeros, in_all = [u64.max_value(); lanes]
  for index in 0..size / lanes {
    invariant rows.total(ones) == ones_before(starts, lanes * index)
    invariant every k in 0..lanes { ones[k] <= 64 * index }
    invariant every window in 0..lanes * index {
      if has_bit(in_all[window % lanes], 0) { has_bit(starts.at(window), 0) }
    }

    row = starts.row(lanes * index)
    proof unfold ones_before(starts, lanes * (index + 1)) 8
    ones = rows.add(ones, row_of(k => u64(row[k].count_ones())))
    in_all = row_of(k => in_all[k] & row[k])
  }

  has_long_possession = in_all.any(word => word & 1 == 0)
  if has_long_possession {
    for window in 1..size {
      invariant every done in 0..window { follows_on(starts, done) }

      word = starts.word(window)
      follows_full_window = window_size(starts.word(window - 1)) == window_capacity
      if word == 0 or (word & 1 == 0 and not follows_full_window) { return none }
    }
  }

  prove every window in 0..size { follows_on(starts, window) }
  proof ones_count_possessions(starts, size)
  PossessionBits { starts, count: Int(ones.sum()) - size, has_long_possession }
}

// Returns the slot of the block's last event.
pub fn PossessionBits.last_event(self) -> Size? {
  for window in reverse 0..@starts.word_count() {
    size = window_size(@starts.word(window))
    if size > 0 { return 64 * window + size - 1 }
  }

  none
}

// Finds possessions by their slots. It takes a pass over the windows to make.
pub type PossessionIndex {
  pub readonly starts: SavedBits,
  pub readonly first_number: Size,
  numbers: List<Size>,
}
  claim is_packed(@starts)
  claim every window, number in @numbers {
    number == @first_number + begun_before(@starts, 64 * window)
  }

pub simd fn PossessionBits.index(self, first_number: Size) -> PossessionIndex {
  claim identical(result.starts, @starts) and result.first_number == first_number

  var numbers: List<Size> = List.filled(@starts.word_count(), 0), number = first_number
  for window in 0..numbers.size {
    invariant number == first_number + begun_before(@starts, 64 * window)

    prove follows_on(@starts, window)
    proof begun_by_word(@starts, window)
    numbers[window] = number
    number += @starts.word(window).count_ones() - 1
  }

  PossessionIndex { starts: @starts, first_number, numbers }
}

// Returns the slot of the first event from `slot` on.
pub fn PossessionIndex.next_event(self, slot: Size) -> Size? {
  if slot % 64 < window_size(@starts.word(slot / 64)) { return slot }
  for window in slot / 64 + 1..@starts.word_count() {
    if @starts.word(window) != empty_window { return 64 * window }
  }

  none
}

pub inline fn PossessionIndex.number_at(self, slot: Size) -> Int {
  claim if has_event(@starts, slot) { result == @first_number + possession_of(@starts, slot) }

  proof {
    begun_in_window(@starts, slot / 64, slot % 64 + 1)
    bit_counts.counts_up_to(@starts.at(slot / 64), slot % 64)
  }

  @numbers[slot / 64] + (@starts.word(slot / 64) <<% (63 - slot % 64)).count_ones() - 1
}

// `start..end` holds all the events of a slot's possession, and no others.
pub spec fn are_bounds(start: Int, end: Int, starts: SavedBits, slot: Int) -> Bool {
  every other in 0..8 * starts.bytes.size {
    if has_event(starts, other) {
      (start <= other < end) == (possession_of(starts, other) == possession_of(starts, slot))
    }
  }
}

// Returns the possession of the event in this slot.
pub inline fn PossessionIndex.at(self, slot: Size) -> Possession {
  claim if has_event(@starts, slot) {
    result.number == @first_number + possession_of(@starts, slot)
      and result.start <= slot < result.end
  }

  claim if has_event(@starts, slot) { are_bounds(result.start, result.end, @starts, slot) }

  (start, end) = (@start_of(slot), @end_of(slot))

  // Possessions are defined by counting starts, so the prover needs induction here.
  proof if has_event(@starts, slot) { nearest_starts_are_bounds(@starts, slot, start, end) }
  Possession { number: @number_at(slot), start, end }
}

inline fn PossessionIndex.start_of(self, slot: Size) -> Size {
  claim if has_event(@starts, slot) {
    result <= slot
      and begins_at(@starts, result)
      and every inside in result + 1..slot + 1 { not begins_at(@starts, inside) }
  }

  var first = slot / 64, before = @starts.word(first) & up_to(slot % 64)
  while before == 0 {
    invariant 0 <= first <= slot / 64
    invariant if has_event(@starts, slot) {
      every inside in 64 * (first + 1)..slot + 1 { not begins_at(@starts, inside) }
    }

    invariant if has_event(@starts, slot) { has_event(@starts, 64 * first) }
    invariant if has_event(@starts, slot) {
      every bit in 0..64 {
        has_bit(before, bit) == (begins_at(@starts, 64 * first + bit) and 64 * first + bit <= slot)
      }
    }

    prove if has_event(@starts, slot) {
      not has_bit(before, 0) and follows_on(@starts, first) and not has_bit(@starts.at(first), 0)
    }

    first -= 1
    before = @starts.word(first) & low_bits(window_capacity)
  }

  64 * first + 63 - before.leading_zeros()
}

inline fn PossessionIndex.end_of(self, slot: Size) -> Size {
  claim if has_event(@starts, slot) {
    result > slot
      and @starts.has(result)
      and (result % 64 < window_capacity or has_bit(@starts.at(result / 64 + 1), 0))
      and every inside in slot + 1..result { not begins_at(@starts, inside) }
  }

  var last = slot / 64, after = @starts.word(last) & ~up_to(slot % 64)
  while after == u64(1) << window_capacity and @starts.word(last + 1) & 1 == 0 {
    invariant last >= slot / 64
      and every inside in slot + 1..64 * last { not begins_at(@starts, inside) }
    invariant every bit in 0..64 {
      has_bit(after, bit) == (has_bit(@starts.at(last), bit) and 64 * last + bit > slot)
    }

    invariant if has_event(@starts, slot) { after != 0 }

    prove follows_on(@starts, last + 1)
    last += 1
    after = @starts.word(last)
  }

  64 * last + after.trailing_zeros()
}

// Returns a 1 for this bit, and for each below it.
inline fn up_to(last: Int) -> u64 {
  require 0 <= last < 64
  claim every bit in 0..64 { has_bit(result, bit) == (bit <= last) }

  u64.max_value() >> (63 - last)
}
