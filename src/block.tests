import ./block_search
import ./matching { Query }
import ./samples { Event, NextEvent }
import ./search { Looseness }

fn small_block() -> List<u8> {
  possessions: List<List<Event>> = [
    [Event { action: :screen, tick: 1 }],
    [Event { action: :drive, tick: 1 }, Event { action: :made_two, tick: 4 }],
  ]

  samples.blocks_of(possessions)[0]
}

test "the format, worked by hand" {
  bytes = small_block()
  words = bytes[..480].load_le64s(word => word)

  // The starts, the planes of the ticks 0, 0 and 3, and the root's levels for branches 3, 3 and 4.
  for index, word in [0b1011, 0b100, 0b100, 0b011, 0b011, 0b100] {
    expect words[8 * index] == word
    expect words[8 * index + 1..][..7].all(other => other == if index == 0 { 1 } else { 0 })
  }

  // The twelve levels of the branches, the padding, and then the four numbers.
  expect words[48..] == [0, 0b10, 0, 1, 0, 0, 0, 0, 0, 0, 0, 0]
  expect bytes[480..540].all(byte => byte == 0) and bytes.size == 576
  expect bytes[540..572].load_le64s(word => word) == [8, 2, 0, 1]
}

test "a block that has anything more after its tree is refused" {
  bytes = small_block()
  for (extra, is_valid) in [
    (List<u8>(), true),
    (List.filled(8, u8(0)), false),
    (List.filled(1, u8(1)), false),
  ] {
    var longer = concat([bytes[..480], extra, bytes[480..572]])
    longer.put_le32(crc.crc32c(0, longer))
    expect (decode(longer) is not none) == is_valid
  }
}

fn expect_same_events(possessions: [List<Event>], block_size: Int) {
  var found = List<List<Event>>()
  for bytes in samples.blocks_of(possessions, block_size) {
    decoded = decode(bytes) else panic("it was just written")
    expect decoded.first_possession == found.size
    for index, possession in decoded.reader().possessions() {
      expect possession.number == found.size + index
    }

    found.append(samples.possessions_in(decoded))
    expect decoded.first_possession + decoded.possessions.count == found.size
    expect decoded.possessions.count == 1 or not decoded.possessions.has_long_possession
  }

  expect found == possessions
}

test "blocks give back every event, with its tick and its possession" (
  sequence: List<NextEvent>,
  block_size: u8,
) {
  expect_same_events(samples.possessions_of(sequence), Int(block_size) + 1)
}

test "long ones do too, across bursts of events, long silences and long possessions" {
  sequence = List.filled_by(1000, i => NextEvent {
    action: Action.all[i * i % Action.all.size],
    wait: if i % 97 == 0 { 60_000 } else if i % 400 < 200 { 0 } else { 9 },
    begins_possession: i % 7 == 0 and not (200 < i < 270) and i < 700,
  })

  expect_same_events(samples.possessions_of(sequence), each(1, 40, 1000))
}

test "any flipped bit, and any cut, is refused" {
  var bytes = small_block()
  for at in 0..bytes.size {
    expect decode(bytes[..at]) is none
    for bit in 0..8 {
      bytes[at] ^= u8(1) << bit
      expect decode(bytes) is none
      bytes[at] ^= u8(1) << bit
    }
  }
}

fn expect_refused_or_searchable(changes: [(u16, u8)]) {
  var bytes = small_block()
  bytes.truncate(bytes.size - checksum.size)
  for (at, byte) in changes { bytes[Int(at) % bytes.size] = byte }
  bytes.put_le32(crc.crc32c(0, bytes))

  decoded = decode(bytes) else return
  possessions = samples.possessions_in(decoded)
  expect possessions.size == decoded.possessions.count
  for own in possessions {
    expect own.map(event => event.tick).is_sorted()
    query = Query { wanted: own.map(event => [event.action]), max_ticks: Int.max_value() }
    bars: List<Looseness?> = [none, (0, 0)]
    for to_beat in bars {
      expect block_search.find(decoded, query, to_beat).tally.possessions > 0
    }
  }
}

test "changed bytes with a mended checksum are refused, or can be searched" (
  changes: List<(u16, u8)>,
) {
  expect_refused_or_searchable(changes.first_items(3))
}

test "so is any one changed byte" {
  for at in 0..small_block().size - checksum.size {
    for byte in [0, 1, 6, 56, 255] { expect_refused_or_searchable([(u16(at), u8(byte))]) }
  }
}
