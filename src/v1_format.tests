import crc
import ./plain_v1_format { encode, encode_parts }
import ./samples { Event, NextEvent }

fn decode(bytes: [u8]) -> List<List<Event>>? {
  (try to_blocks(bytes)).flat_map(own => {
    samples.possessions_in(block.decode(own) else panic("it was just written"))
  })
}

// The symbols are 0b01010, 0b01111 and 0b11011.
fn small_season() -> List<u8> {
  encode([
    [Event { action: :screen, tick: 1 }],
    [Event { action: :drive, tick: 1 }, Event { action: :made_two, tick: 4 }],
  ])
}

test "the format, worked by hand" {
  bytes = small_season()
  expect bytes[..bytes.size - 4].load_le64s(word => word)
    == [3, 7, 0b100, 0b111, 0b010, 0b111, 0b110, 0b011, 0b1000110]
}

test "decoding undoes encoding" (sequence: List<NextEvent>) {
  original =
    samples.possessions_of(sequence.map(next => NextEvent { ..next, wait: next.wait % 1000 }))
  expect decode(encode(original)) == original
}

test "it does for a season of several blocks, with a long silence and a long possession" {
  is_clock_stopped = each(false, true)
  sequence = List.filled_by(34_000, i => NextEvent {
    action: Action.all[i * i / 7 % Action.all.size],
    wait: if is_clock_stopped { 0 } else if i == 5000 { 60_000 } else { u16(i % 3) },
    begins_possession: i % 5 == 2 and not (100 < i < 300),
  })

  original = samples.possessions_of(sequence)
  expect sequence.size > events_per_block and decode(encode(original)) == original
}

test "any flipped bit, and any cut, is refused" {
  var bytes = small_season()
  for at in 0..bytes.size {
    expect decode(bytes[..at]) is none
    for bit in 0..8 {
      bytes[at] ^= u8(1) << bit
      expect decode(bytes) is none
      bytes[at] ^= u8(1) << bit
    }
  }
}

test "parts that don't describe the same events are refused" {
  clock = [false, true, false, false, true]
  expect decode(encode_parts([0, 1], [true, false], clock)) is not none

  expect decode(encode_parts([0, each(29, 31)], [true, false], clock)) is none
  expect decode(encode_parts([0, 1], List.filled(64, true), clock)) is none
  expect decode(encode_parts([0, 1], [false, true], clock)) is none
  expect decode(encode_parts([0, 1], [true, false], clock[..4])) is none
}

test "changed bytes with a mended checksum are refused, or can be read" (changes: List<(u8, u8)>) {
  var bytes = small_season()
  bytes.truncate(bytes.size - checksum.size)
  for (at, byte) in changes.first_items(3) { bytes[Int(at) % bytes.size] = byte }
  bytes.put_le32(crc.crc32c(0, bytes))

  possessions = decode(bytes) else return
  expect possessions.sum(events => events.size) == Int(bytes.load_le64(0))
}

// If these moved, old files would still pass their checksums, and would be misread.
test "each action keeps its symbol" {
  names = """
    inbound defensive_rebound steal offensive_rebound dribble pass handoff corner_pass entry_pass
    lob screen roll pop switch cut drive post_up isolation double_team pump_fake foul timeout
    turnover missed_free_throw missed_two missed_three made_free_throw made_two made_three
    """

  for symbol, name in names.words().list() {
    possessions = decode(encode_parts([symbol], [true], [true])) else panic("it's a known action")
    expect possessions[0][0].action.name == name
  }
}
