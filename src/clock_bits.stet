// The tick of each event in a block, as a few bit vectors.
//
// Ticks are counted from the block's first, and plane n has bit n of each count. There are just
// enough planes for the longest wait between two events. So the higher bits needn't be saved: they
// go up by one wherever the saved bits wrap around, to less than the event before had.
part proofs/clock_bits

import masks
import ./bit_counts { ones_below }
import ./possession_bits { Span, has_event, is_packed, occupied, possession_of, window_size }
import ./rows { Row, lanes, row_of }
import ./windows { SavedBits }

// A tick is a Size, which has this many bits.
pub type PlaneCount = Int where 0 <= it <= 56

// Adds the planes to `bytes`, and returns how many there are. The ticks can't go backward.
pub simd fn write(edit bytes: List<u8>, ticks: [Int], spans: [Span]) -> PlaneCount {
  var waits = 0
  for event in 1..ticks.size { waits |= ticks[event] - ticks[event - 1] }
  if waits < 0 { panic("the clock ran backward") }

  plane_count = u64(waits).bit_width()
  origin = ticks[0]
  var digits = List.filled(ticks.size + 64, u8(0))
  for lowest in 0..plane_count by 8 {
    edit filled = digits[..ticks.size]
    for event in 0..ticks.size { filled[event] = u8.wrap((ticks[event] - origin) >> lowest) }
    for bit in 0..min(8, plane_count - lowest) { write_plane(edit bytes, digits, bit, spans) }
  }

  plane_count
}

// Adds a bit vector that has one bit of each event's byte. 64 spare bytes follow the events'.
pub inline fn write_plane(edit bytes: List<u8>, values: [u8], bit: Int, spans: [Span]) {
  start = bytes.size
  bytes.grow_by(8 * spans.size, 0)
  edit plane = bytes[start..]
  selector = u8(1) << bit
  for window, span in spans {
    part = values[span.first..][..64]
    word = masks.bitmask_x64(k => part[k] & selector != 0)
    plane.store_le64(8 * window, word & occupied(span.starts))
  }
}

pub data ClockBits { first_tick: Size, planes: List<SavedBits> }

// The number that a slot has in the lowest `count` planes.
pub spec fn saved_bits(planes: [SavedBits], count: Int, slot: Int) -> Int {
  decreases count
  claim 0 <= result < 1 << max(count, 0)

  if count <= 0 { return 0 }
  is_set = count <= planes.size and planes[count - 1].has(slot)
  saved_bits(planes, count - 1, slot) + if is_set { 1 << (count - 1) } else { 0 }
}

pub spec fn ClockBits.saved(self, slot: Int) -> Int { saved_bits(@planes, @planes.size, slot) }

// It's -1 at the start of a block, or after an empty window. The saved bits there are 0.
spec fn event_before(starts: SavedBits, slot: Int) -> Int {
  if slot % 64 > 0 { return slot - 1 }
  size = window_size(starts.at(slot / 64 - 1))
  if size == 0 { -1 } else { slot - 64 + size - 1 }
}

pub spec fn ClockBits.wraps_at(self, starts: SavedBits, slot: Int) -> Bool {
  has_event(starts, slot) and @saved(slot) < @saved(event_before(starts, slot))
}

pub spec fn ClockBits.wraps_before(self, starts: SavedBits, slot: Int) -> Int {
  decreases slot
  claim 0 <= result <= max(slot, 0)

  if slot <= 0 {
    0
  } else {
    @wraps_before(starts, slot - 1) + Int(@wraps_at(starts, slot - 1))
  }
}

// What the bits mean. Every claim about time is in these terms.
pub spec fn ClockBits.tick_of(self, starts: SavedBits, slot: Int) -> Int {
  opaque

  @first_tick + @wraps_before(starts, slot + 1) * (1 << @planes.size) + @saved(slot)
}

// Even if every slot had an event and the longest wait, the ticks would be Sizes.
pub spec fn ClockBits.fits(self, starts: SavedBits) -> Bool {
  @planes.size <= 56
    and (every plane in @planes { plane.bytes.size == starts.bytes.size })
    and @first_tick + 64 * (starts.bytes.size / 8) * (1 << @planes.size) <= 1 << 56
}

// Returns the bits of `word < other`, for numbers that have a bit in each of several words. Call it
// from the lowest bit up, with what it returned for the bits below.
pub inline fn is_less(word: u64, other: u64, was_less: u64) -> u64 {
  claim every bit in 0..64 {
    has_bit(result, bit)
      == if has_bit(word, bit) == has_bit(other, bit) {
        has_bit(was_less, bit)
      } else {
        has_bit(other, bit)
      }
  }

  (~word & other) | (~(word ^ other) & was_less)
}

// Finds any event's tick. It takes a pass over the windows to make.
pub type ClockIndex {
  pub readonly clock: read ClockBits,
  pub readonly starts: SavedBits,
  // A 1 for each event at which the saved bits wrap around.
  wraps: List<u64>,
  wraps_before: List<Size>,
  // Each slot's bits from the lowest planes, if any have been gathered.
  gathered: Size,
  low_bytes: List<u8>,
}
  claim @clock.fits(@starts) and @gathered <= @clock.planes.size
  claim every window, word in @wraps { marks_wraps(word, @clock, @starts, window) }
  claim every window, count in @wraps_before { count == @clock.wraps_before(@starts, 64 * window) }
  claim every slot, byte in @low_bytes { has_planes(byte, @clock.planes[..@gathered], 0, slot) }

pub simd fn ClockBits.index(self, starts: SavedBits, gathers_bytes: Bool) -> ClockIndex {
  require starts.word_count() % lanes == 0
  proved require @fits(starts)
  claim identical(result.clock, self) and identical(result.starts, starts)

  wraps = @find_wraps(starts)
  var wraps_before: List<Size> = List.filled(wraps.size, 0), count: Size = 0
  for window, word in wraps {
    invariant count == @wraps_before(starts, 64 * window)

    proof {
      wraps_in_window(self, starts, word, window, 64)
      bit_counts.counts_all(word)
    }

    wraps_before[window] = count
    count += word.count_ones()
  }

  gathered = if gathers_bytes { min(@planes.size, 8) } else { 0 }
  low_bytes = if gathered > 0 { gather_bytes(@planes[..gathered]) } else { [] }
  ClockIndex { clock: self, starts, wraps, wraps_before, gathered, low_bytes }
}

inline fn ClockBits.find_wraps(self, starts: SavedBits) -> List<u64> {
  proved require starts.word_count() % lanes == 0
  claim every window, word in result { marks_wraps(word, self, starts, window) }

  var wraps = List.filled(starts.word_count(), u64(0))
  for index in 0..wraps.size / lanes {
    invariant every window in 0..lanes * index { marks_wraps(wraps[window], self, starts, window) }

    first = lanes * index
    starts_before = row_before(starts, first)
    var less = rows.zeros
    for count, plane in @planes {
      invariant every k in 0..lanes { marks_less(less[k], @planes, count, starts, first + k) }

      (row, earlier) = (plane.row(first), row_before(plane, first))
      compared = row_of(
        k => is_less(row[k], (row[k] <<% 1) | last_bit(earlier[k], starts_before[k]), less[k])
      )
      prove every k in 0..lanes {
        marks_less(compared[k], @planes, count + 1, starts, first + k)
      }

      less = compared
    }

    own = starts.row(first)
    found = row_of(k => less[k] & occupied(own[k]))
    prove every k in 0..lanes { marks_wraps(found[k], self, starts, first + k) }
    edit part = wraps[first..][..lanes]
    for k in 0..lanes { part[k] = found[k] }
  }

  wraps
}

// Returns the bit of a window's last event, or 0 if it has none.
inline fn last_bit(word: u64, starts: u64) -> u64 {
  claim result == Int(has_bit(word, window_size(starts) - 1))

  ((word <<% 1) >> window_size(starts)) & 1
}

inline fn gather_bytes(planes: [SavedBits]) -> List<u8> {
  proved require planes.size <= 8
  claim every slot, byte in result { has_planes(byte, planes, 0, slot) }

  var bytes = List<u8>()
  bytes.reserve(64 * planes[0].word_count())
  for index in 0..planes[0].word_count() / lanes {
    invariant bytes.size == 64 * lanes * index

    first = lanes * index
    var gathered = [[u8(0); 64]; lanes]
    for plane in reverse 0..planes.size {
      part = planes[plane].bytes[8 * first..][..8 * lanes]
      for window in 0..lanes {
        word = part.load_le64(8 * window)
        spec before = gathered[window]
        shift_in(edit gathered[window], word)
        proof gathers_plane(before, gathered[window], planes, plane, first + window)
      }
    }

    for window in 0..lanes { bytes.extend(gathered[window]) }
  }

  bytes
}

// Doubles each byte, and adds its bit of the word.
inline fn shift_in(edit bytes: [u8; 64], word: u64) {
  claim every k in 0..64 {
    bytes[k] == ((old bytes)[k] <<% 1) | u8(Int(has_bit(word, k)))
  }

  for k in 0..64 {
    doubled = bytes[k] +% bytes[k]
    bytes[k] = if (word >> k) & 1 == 1 { doubled | 1 } else { doubled }
  }
}

// Returns the word before each of a row's, which is 0 for the first window.
inline fn row_before(bits: SavedBits, first: Size) -> Row {
  claim every k in 0..lanes { result[k] == bits.at(first + k - 1) }

  if first > 0 { return bits.row(first - 1) }
  row = bits.row(0)
  row_of(k => if k >= 1 { row[k - 1] } else { 0 })
}

pub inline fn ClockIndex.tick_at(self, slot: Size) -> Int {
  claim if has_event(@starts, slot) { result == @clock.tick_of(@starts, slot) }

  (window, bit) = (slot / 64, slot % 64)
  wraps = u64(@wraps_before[window] + (@wraps[window] <<% (63 - bit)).count_ones())
  low = if @gathered == 0 { 0 } else { u64(@low_bytes[slot]) }
  plane_count = @clock.planes.size
  high = if @gathered == plane_count { 0 } else { read_planes(@clock.planes[@gathered..], slot) }
  proof if has_event(@starts, slot) {
    wraps_in_window(@clock, @starts, @wraps[window], window, bit + 1)
    bit_counts.counts_up_to(@wraps[window], bit)
    joins_planes(low, high, @clock.planes, @gathered, slot)
    ticks_fit(@clock, @starts, slot)
    joins_wraps(wraps, low | (high <<% @gathered), plane_count)
  }

  // A block is refused unless its ticks fit.
  @clock.first_tick +% Int.wrap((wraps <<% plane_count) | (low | (high <<% @gathered)))
}

// Returns a slot's bit from each plane.
fn read_planes(planes: [SavedBits], slot: Size) -> u64 {
  proved require planes.size <= 56
  claim has_planes(result, planes, 0, slot)

  var bits = u64(0)
  for plane in reverse 0..planes.size {
    bit = (planes[plane].word(slot / 64) >> (slot % 64)) & 1
    bits = (bits <<% 1) | bit
  }

  bits
}
