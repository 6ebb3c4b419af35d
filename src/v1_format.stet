// Reads a season from a file that begins "plays v1", and turns it into blocks. Numbers are
// little-endian.
//
//   8 bytes   the number of events
//   8 bytes   the number of bits in the clock
//   words     five levels of a binary wavelet tree of the actions' positions in their table
//   words     a bit for each event, which is set if it begins a possession
//   words     the clock, which has a 0 for each tick and a 1 for each event
//   4 bytes   the CRC-32C of all that
//
// A vector of n bits takes n / 64 + 1 words of 8 bytes.
import ./action { Action }
import ./block { Writer }
import ./checksum
import ./events { Events }
import ./rows { bits_from, low_bits }
import ./windows { SavedBits }

const header_size = 16
const depth = 5
const events_per_block = 1 << 15

// Returns none if the bytes are damaged.
pub fn to_blocks(bytes: [u8]) -> List<List<u8>>? {
  checked = try checksum.verify(bytes)
  if checked.size < header_size { return none }

  size = try Size.of(checked.load_le64(0))
  clock_size = try Size.of(checked.load_le64(8))
  words = checked[header_size..]
  stride = 8 * (size / 64 + 1)
  if words.size != (depth + 1) * stride + 8 * (clock_size / 64 + 1) { return none }

  vectors = List.filled_by(depth + 1, n => SavedBits { bytes: words[n * stride..][..stride] })
  clock = SavedBits { bytes: words[(depth + 1) * stride..] }
  starts = vectors[depth]
  if count_ones(clock, 0, clock_size) != size { return none }
  if size > 0 and starts.word(0) & 1 == 0 { return none }

  var symbols = List.filled(size + 64, u8(0)), spare = List.filled(size + 64, u8(0))
  read_node(vectors[..depth], 0, size, edit symbols, edit spare)
  if (symbols[..size].max() else 0) >= Action.all.size { return none }
  write_blocks(symbols[..size], starts, clock)
}

// Counts the set bits in `start..end`.
simd fn count_ones(bits: SavedBits, start: Size, end: Size) -> Size {
  var count = (bits.word(end / 64) & low_bits(end % 64)).count_ones()
  for index in start / 64..end / 64 { count += bits.word(index).count_ones() }
  count - (bits.word(start / 64) & low_bits(start % 64)).count_ones()
}

// Reads the node that has `start..end` of the first of these levels into that part of `symbols`, by
// reading its two children into `spare` and merging them. Both start as zeros.
simd fn read_node(
  levels: [SavedBits],
  start: Size,
  end: Size,
  edit symbols: [u8],
  edit spare: [u8],
) {
  if levels.is_empty() or start == end { return }

  bits = levels[0]
  middle = end - count_ones(bits, start, end)
  read_node(levels[1..], start, middle, edit spare, edit symbols)
  read_node(levels[1..], middle, end, edit spare, edit symbols)

  // Sixty-four symbols at a time, each is picked from its child by its rank.
  weight = u8(1) << (levels.size - 1)
  var left = start, right = middle
  for first in start..end by 64 {
    size = min(end - first, 64)
    word = word_from(bits, first)
    var lefts = [u8(0); 64], rights = [u8(0); 64], ones = [u8(0); 64], merged = [u8(0); 64]
    (from_left, from_right) = (spare[left..][..64], spare[right..][..64])
    for k in 0..64 {
      (lefts[k], rights[k]) = (from_left[k], from_right[k] | weight)
    }

    for k in 0..64 {
      ones[k] = if ((word <<% 1) >> k) & 1 == 1 { 1 } else { 0 }
    }

    for round in 0..6 { ones = add_earlier(ones, 1 << round) }
    for k in 0..64 {
      (from_ones, from_zeros) = (rights[ones[k] & 63], lefts[(u8(k) -% ones[k]) & 63])
      merged[k] = if (word >> k) & 1 == 1 { from_ones } else { from_zeros }
    }

    if size == 64 {
      symbols[first..][..64].copy_from(merged)
    } else {
      symbols[first..end].copy_from(merged[..size])
    }

    (left, right) = (left + 64 - word.count_ones(), right + word.count_ones())
  }
}

inline fn add_earlier(counts: [u8; 64], distance: Int) -> [u8; 64] {
  var sums = [u8(0); 64]
  for k in 0..64 {
    sums[k] = counts[k] +% if k >= distance { counts[k - distance] } else { 0 }
  }

  sums
}

// Returns 64 bits from this position on. Any that are beyond the vector's words are 0.
inline fn word_from(bits: SavedBits, position: Size) -> u64 {
  next = position / 64 + 1
  bits_from(
    bits.word(next - 1),
    if next < bits.word_count() { bits.word(next) } else { 0 },
    u64(position),
  )
}

simd fn write_blocks(symbols: [u8], starts: SavedBits, clock: SavedBits) -> List<List<u8>> {
  var writer = Writer.new(), ticks = List<Int>(), first = 0, clock_position = 0
  while first < symbols.size {
    var end = min(first + events_per_block, symbols.size)
    while end < symbols.size and word_from(starts, end) & 1 == 0 { end += 1 }

    size = end - first
    var openings = List.filled_by(size / 64 + 1, index => word_from(starts, first + 64 * index))
    events.end_openings(edit openings, size)

    read_ticks(clock, clock_position, first, size, edit ticks)
    writer.add(Events { actions: symbols[first..end], ticks: ticks[..size], openings })
    (first, clock_position) = (end, ticks[size - 1] + end)
  }

  writer.take_blocks()
}

// Puts the ticks of `size` events, from `first` on, at the start of `ticks`. No earlier event has
// its 1 at `start` or beyond.
inline fn read_ticks(
  clock: SavedBits,
  start: Size,
  first: Size,
  size: Size,
  edit ticks: List<Int>,
) {
  ticks.grow_to(size + 8, 0)
  var count = 0, index = start / 64, word = clock.word(index) & ~low_bits(start % 64)
  while count < size {
    if word == 0 {
      index += 1
      word = clock.word(index)
    }

    // It writes several whether they're there or not, since how many there are can't be foreseen.
    edit part = ticks[count..][..8]
    skipped = 64 * index - first - count
    count += min(word.count_ones(), 8)
    for k in 0..8 {
      part[k] = skipped + word.trailing_zeros() - k
      word &= word -% 1
    }
  }
}
