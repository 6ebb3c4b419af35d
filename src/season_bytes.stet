// A season as bytes. Numbers are little-endian.
//
//   8 bytes   the number of events
//   8 bytes   the number of bits in the clock
//   words     the wavelet tree's five levels, the possessions' starts, and the clock. A vector of n
//             bits takes n / 64 + 1 words of 8 bytes, and is padded with zeros
//   4 bytes   the CRC-32C of all that
//
// The counts that make rank and select fast aren't saved. They're worked out from the bits as those
// are read, so they can't disagree with them.
import crc
import ./bit_vector { BitVector, word_count }
import ./season { Season }
import ./wavelet_tree { WaveletTree, depth }

const header_size = 16
const checksum_size = 4

pub fn encode(season: Season) -> List<u8> {
  var bytes = List<u8>()
  bytes.put_le64(u64(season.event_count()))
  bytes.put_le64(u64(season.clock.size))
  for level in season.actions.levels { put_bits(edit bytes, level) }
  put_bits(edit bytes, season.possession_starts)
  put_bits(edit bytes, season.clock)
  bytes.put_le32(crc.crc32c(0, bytes))
  bytes
}

// Returns none if the bytes are damaged.
pub fn decode(bytes: [u8]) -> Season? {
  if bytes.size < header_size + checksum_size { return none }
  checked = bytes[..bytes.size - checksum_size]
  if crc.crc32c(0, checked) != bytes.load_le32(checked.size) { return none }

  event_count = try Size.of(checked.load_le64(0))
  clock_size = try Size.of(checked.load_le64(8))
  words = checked[header_size..]
  stride = 8 * word_count(event_count)
  clock_offset = (depth + 1) * stride
  if words.size != clock_offset + 8 * word_count(clock_size) { return none }

  levels = List.filled_by(depth, level => read_bits(words[level * stride..], event_count))
  Season.of_parts(
    WaveletTree.of_levels(levels),
    read_bits(words[depth * stride..], event_count),
    read_bits(words[clock_offset..], clock_size),
  )
}

fn put_bits(edit bytes: List<u8>, bits: BitVector) {
  for index in 0..word_count(bits.size) { bytes.put_le64(bits.word(index)) }
}

fn read_bits(bytes: [u8], size: Size) -> BitVector {
  BitVector.of_words(size, index => bytes.load_le64(8 * index))
}
