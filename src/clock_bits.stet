// The tick of each event in a block, as a few bit vectors.
//
// Ticks are counted from the block's first, and plane n has bit n of each count. There are just
// enough planes for the longest wait between two events. So the higher bits needn't be saved: they
// go up by one wherever the saved bits wrap around, to less than the event before had.
import masks
import ./possession_bits { Span, occupied, window_size }
import ./rows
import ./windows { SavedBits }

// A tick is a Size, which has this many bits.
pub type PlaneCount = Int where 0 <= it <= 56

// Adds the planes to `bytes`, and returns how many there are. The ticks can't go backward.
pub simd fn write(edit bytes: List<u8>, ticks: [Int], spans: [Span]) -> PlaneCount {
  var waits = 0
  for event in 1..ticks.size { waits |= ticks[event] - ticks[event - 1] }
  if waits < 0 { panic("the clock ran backward") }

  plane_count = u64(waits).bit_width()
  origin = ticks[0]
  var digits = List.filled(ticks.size + 64, u8(0))
  for lowest in 0..plane_count by 8 {
    edit filled = digits[..ticks.size]
    for event in 0..ticks.size { filled[event] = u8.wrap((ticks[event] - origin) >> lowest) }
    for bit in 0..min(8, plane_count - lowest) { write_plane(edit bytes, digits, bit, spans) }
  }

  plane_count
}

// Adds a bit vector that has one bit of each event's byte. 64 spare bytes follow the events'.
pub inline fn write_plane(edit bytes: List<u8>, values: [u8], bit: Int, spans: [Span]) {
  start = bytes.size
  bytes.grow_by(8 * spans.size, 0)
  edit plane = bytes[start..]
  selector = u8(1) << bit
  for window, span in spans {
    part = values[span.first..][..64]
    word = masks.bitmask_x64(k => part[k] & selector != 0)
    plane.store_le64(8 * window, word & occupied(span.starts))
  }
}

pub data ClockBits { first_tick: Size, planes: List<SavedBits> }

// Returns the bits of `word < other`, for numbers that have a bit in each of several words. Call it
// from the lowest bit up, with what it returned for the bits below.
pub inline fn is_less(word: u64, other: u64, was_less: u64) -> u64 {
  (~word & other) | (~(word ^ other) & was_less)
}

// Finds any event's tick. It takes a pass over the windows to make.
pub type ClockIndex {
  first_tick: Size,
  plane_count: PlaneCount,
  // A 1 for each event at which the saved bits wrap around.
  wraps: List<u64>,
  wraps_before: List<Size>,
  // Each slot's bits from the lowest planes, if they've been gathered, and the other planes.
  low_bytes: List<u8>,
  other_planes: [SavedBits],
}

pub simd fn ClockBits.index(self, starts: SavedBits, gathers_bytes: Bool) -> ClockIndex {
  size = starts.word_count()
  var wraps = List.filled(size, u64(0))
  for first in 0..size by rows.lanes {
    sizes = row_before(starts, first)
    var less = rows.zeros
    for plane in @planes {
      (row, earlier) = (plane.row(first), row_before(plane, first))
      for k in 0..rows.lanes {
        carried = ((earlier[k] <<% 1) >> window_size(sizes[k])) & 1
        less[k] = is_less(row[k], (row[k] <<% 1) | carried, less[k])
      }
    }

    own = starts.row(first)
    edit part = wraps[first..][..rows.lanes]
    for k in 0..rows.lanes { part[k] = less[k] & occupied(own[k]) }
  }

  var wraps_before: List<Size> = List.filled(size, 0), count: Size = 0
  for window, word in wraps {
    wraps_before[window] = count
    count += word.count_ones()
  }

  gathered = if gathers_bytes { min(@planes.size, 8) } else { 0 }
  ClockIndex {
    first_tick: @first_tick,
    plane_count: @planes.size,
    wraps,
    wraps_before,
    low_bytes: if gathered > 0 { gather_bytes(@planes[..gathered]) } else { [] },
    other_planes: @planes[gathered..],
  }
}

inline fn gather_bytes(planes: [SavedBits]) -> List<u8> {
  var bytes = List<u8>()
  bytes.reserve(64 * planes[0].word_count())
  for first in 0..planes[0].word_count() by rows.lanes {
    var gathered = [[u8(0); 64]; rows.lanes]
    for plane in reverse planes {
      part = plane.bytes[8 * first..][..8 * rows.lanes]
      for window in 0..rows.lanes {
        word = part.load_le64(8 * window)
        for k in 0..64 {
          doubled = gathered[window][k] +% gathered[window][k]
          gathered[window][k] = if (word >> k) & 1 == 1 { doubled | 1 } else { doubled }
        }
      }
    }

    for window in 0..rows.lanes { bytes.extend(gathered[window]) }
  }

  bytes
}

// Returns the word before each of a row's, which is 0 for the first window.
inline fn row_before(bits: SavedBits, first: Size) -> rows.Row {
  if first > 0 { return bits.row(first - 1) }
  row = bits.row(0)
  rows.row_of(k => if k >= 1 { row[k - 1] } else { 0 })
}

pub inline fn ClockIndex.tick_at(self, slot: Size) -> Int {
  (window, bit) = (slot / 64, slot % 64)
  wraps = u64(@wraps_before[window] + (@wraps[window] <<% (63 - bit)).count_ones())
  var count = (wraps <<% @plane_count)
    | if @low_bytes.is_empty() { 0 } else { u64(@low_bytes[slot]) }
  if not @other_planes.is_empty() { count |= @bits_in_other_planes(window, bit) }

  // A block is refused unless its ticks fit.
  @first_tick +% Int.wrap(count)
}

fn ClockIndex.bits_in_other_planes(self, window: Size, bit: Int) -> u64 {
  var bits = u64(0)
  for plane in reverse @other_planes { bits = (bits <<% 1) | ((plane.word(window) >> bit) & 1) }
  bits <<% (@plane_count - @other_planes.size)
}
