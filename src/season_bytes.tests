import ./samples { Step }
import ./search { Query }
import ./season { Event }

// The symbols are 0b01010, 0b01111 and 0b11011.
fn small_season() -> Season {
  Season.of_possessions([
    [Event { action: :screen, tick: 1 }],
    [Event { action: :drive, tick: 1 }, Event { action: :made_two, tick: 4 }],
  ])
}

test "the format, worked by hand" {
  bytes = encode(small_season())
  expect bytes[..bytes.size - 4].load_le64s(word => word)
    == [3, 7, 0b100, 0b111, 0b010, 0b111, 0b110, 0b011, 0b1000110]
}

test "decoding undoes encoding" (steps: List<Step>) {
  original = Season.of_possessions(samples.possessions_of(steps))
  expect decode(encode(original)) == original
}

test "any flipped bit, and any cut, is refused" {
  var bytes = encode(small_season())
  for at in 0..bytes.size {
    expect decode(bytes[..at]) is none
    for bit in 0..8 {
      bytes[at] ^= u8(1) << bit
      expect decode(bytes) is none
      bytes[at] ^= u8(1) << bit
    }
  }
}

test "changed bytes with a mended checksum are refused, or can be searched" (
  changes: List<(u8, u8)>,
) {
  var bytes = encode(small_season())
  bytes.truncate(bytes.size - checksum_size)
  for (at, byte) in changes.first_items(3) { bytes[Int(at) % bytes.size] = byte }
  bytes.put_le32(crc.crc32c(0, bytes))

  decoded = decode(bytes) else return
  for event in 0..decoded.event_count() {
    expect search.find(decoded, Query { wanted: [decoded.action_at(event)] }).matches.size > 0
  }
}

// If these moved, old files would still pass their checksums, and would be misread.
test "each action keeps its symbol" {
  symbols = """
    inbound defensive_rebound steal offensive_rebound dribble pass handoff corner_pass entry_pass
    lob screen roll pop switch cut drive post_up isolation double_team pump_fake foul timeout
    turnover missed_free_throw missed_two missed_three made_free_throw made_two made_three
    """

  for symbol, name in symbols.words().list() {
    expect samples.season_of("{name}@0").actions.get(0) == symbol
  }
}
