// Reads a season from a file that begins "plays v1", and turns it into blocks. Numbers are
// little-endian.
//
//   8 bytes   the number of events
//   8 bytes   the number of bits in the clock
//   words     five levels of a binary wavelet tree of the actions' positions in their table
//   words     a bit for each event, which is set if it begins a possession
//   words     the clock, which has a 0 for each tick and a 1 for each event
//   4 bytes   the CRC-32C of all that
//
// A vector of n bits takes n / 64 + 1 words of 8 bytes.
import crc
import ./action { Action }
import ./block { Writer }
import ./events { Events }
import ./rows { low_bits }
import ./windows { SavedBits }

const header_size = 16
const checksum_size = 4
const depth = 5
const possessions_per_block = 8192

// Returns none if the bytes are damaged.
pub fn to_blocks(bytes: [u8]) -> List<List<u8>>? {
  if bytes.size < header_size + checksum_size { return none }
  checked = bytes[..bytes.size - checksum_size]
  if crc.crc32c(0, checked) != bytes.load_le32(checked.size) { return none }

  size = try Size.of(checked.load_le64(0))
  clock_size = try Size.of(checked.load_le64(8))
  words = checked[header_size..]
  stride = 8 * (size / 64 + 1)
  if words.size != (depth + 1) * stride + 8 * (clock_size / 64 + 1) { return none }

  vectors = List.filled_by(depth + 1, n => SavedBits { bytes: words[n * stride..][..stride] })
  clock = SavedBits { bytes: words[(depth + 1) * stride..] }
  starts = vectors[depth]
  if count_ones(clock, 0, clock_size) != size { return none }
  if size > 0 and starts.word(0) & 1 == 0 { return none }

  var symbols = List.filled(size + 1, u8(0)), spare = List.filled(size + 1, u8(0))
  read_node(vectors[..depth], 0, size, edit symbols, edit spare)
  if (symbols[..size].max() else 0) >= Action.all.size { return none }
  write_blocks(symbols[..size], starts, clock)
}

// Counts the set bits in `start..end`.
simd fn count_ones(bits: SavedBits, start: Size, end: Size) -> Size {
  var count = (bits.word(end / 64) & low_bits(end % 64)).count_ones()
  for index in start / 64..end / 64 { count += bits.word(index).count_ones() }
  count - (bits.word(start / 64) & low_bits(start % 64)).count_ones()
}

// Reads the node that has `start..end` of the first of these levels into that part of `symbols`, by
// reading its two children into `spare` and merging them. Both start as zeros.
simd fn read_node(
  levels: [SavedBits],
  start: Size,
  end: Size,
  edit symbols: [u8],
  edit spare: [u8],
) {
  if levels.is_empty() or start == end { return }

  bits = levels[0]
  middle = end - count_ones(bits, start, end)
  read_node(levels[1..], start, middle, edit spare, edit symbols)
  read_node(levels[1..], middle, end, edit spare, edit symbols)

  weight = levels.size - 1
  var left = start, right = middle
  for at in start..end {
    bit = Int((bits.word(at / 64) >> (at % 64)) & 1)
    symbols[at] = spare[left + ((right - left) & -bit)] | u8.wrap(bit << weight)
    (left, right) = (left + 1 - bit, right + bit)
  }
}

simd fn write_blocks(symbols: [u8], starts: SavedBits, clock: SavedBits) -> List<List<u8>> {
  var writer = Writer.new(), possessions = SetBits.of(starts), marks = SetBits.of(clock)
  var left = count_ones(starts, 0, symbols.size), first = 0
  if left > 0 { _ = possessions.next() }
  while left > 0 {
    var bounds: List<Size> = [0]
    for _ in 0..min(left, possessions_per_block) {
      left -= 1
      bounds.push((if left > 0 { possessions.next() } else { symbols.size }) - first)
    }

    size = bounds[bounds.size - 1]
    var ticks: List<Size> = List.filled(size, 0)
    for index in 0..size { ticks[index] = marks.next() - (first + index) }
    openings = events.openings_at(bounds)
    writer.add(Events { actions: symbols[first..][..size], ticks, openings })
    first += size
  }

  writer.take_blocks()
}

// Steps through the set bits of a vector. `left` has those of word `index` that are still to come.
type SetBits { bits: SavedBits, index: Size, left: u64 }

inline fn SetBits.of(bits: SavedBits) -> SetBits { SetBits { bits, index: 0, left: bits.word(0) } }

// Returns the position of the next one, which has to exist.
inline fn SetBits.next(edit self) -> Size {
  while @left == 0 {
    @index += 1
    @left = @bits.word(@index)
  }

  position = 64 * @index + @left.trailing_zeros()
  @left &= @left - 1
  position
}
