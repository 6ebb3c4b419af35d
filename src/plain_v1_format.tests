// Writes a season in the format v1, a bit at a time, for tests to read.
import crc
import ./samples { Event }

pub fn encode(possessions: [List<Event>]) -> List<u8> {
  var symbols = List<Int>(), starts = List<Bool>(), clock = List<Bool>()
  for events in possessions {
    for index, event in events {
      clock.grow_to(event.tick + symbols.size, false)
      clock.push(true)
      symbols.push(Int(event.action))
      starts.push(index == 0)
    }
  }

  encode_parts(symbols, starts, clock)
}

pub fn encode_parts(symbols: [Int], starts: [Bool], clock: [Bool]) -> List<u8> {
  var bytes = List<u8>()
  bytes.put_le64(u64(symbols.size))
  bytes.put_le64(u64(clock.size))
  for level in 0..5 {
    by_node = symbols.sorted_by(symbol => symbol >> (5 - level))
    put_bits(edit bytes, by_node.map(symbol => (symbol >> (4 - level)) & 1 == 1))
  }

  put_bits(edit bytes, starts)
  put_bits(edit bytes, clock)
  bytes.put_le32(crc.crc32c(0, bytes))
  bytes
}

fn put_bits(edit bytes: List<u8>, bits: [Bool]) {
  start = bytes.size
  bytes.grow_by(8 * (bits.size / 64 + 1), 0)
  for position, bit in bits {
    if bit { bytes[start + position / 8] |= u8(1) << (position % 8) }
  }
}
