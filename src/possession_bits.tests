import ./samples

fn bytes_of(words: [u64]) -> List<u8> { words.flat_map(word => copy word.le_bytes()[..]) }

test "possessions are packed whole, unless one is too long for a window" {
  expect samples.spans_of([0, 2, 3, 63, 64, 194]).map(span => (span.first, span.starts)) == [
    (0, 0x8000_0000_0000_000d),
    (63, 0b11),
    (64, 0x8000_0000_0000_0001),
    (127, 0x8000_0000_0000_0000),
    (190, 0b10000),
    (194, 1),
    (194, 1),
    (194, 1),
  ]
}

fn expect_each_event_in_its_possession(sizes: [Int]) {
  var bounds: List<Size> = [0]
  for size in sizes { bounds.push(bounds[bounds.size - 1] + size) }
  spans = samples.spans_of(bounds)
  bytes = bytes_of(spans.map(span => span.starts))
  bits = PossessionBits.of(SavedBits { bytes }) else panic("they were just packed")
  expect bits.count == sizes.size and bits.has_long_possession == sizes.any(size => size > 63)

  var slots = List<Size>()
  for window, span in spans {
    for bit in 0..window_size(span.starts) {
      expect span.first + bit == slots.size
      slots.push(64 * window + bit)
    }
  }

  expect slots.size == sizes.sum()
  index = bits.index(100)
  for number in 0..sizes.size {
    own = slots[bounds[number]..bounds[number + 1]]
    expected = Possession { number: 100 + number, start: own[0], end: own[own.size - 1] + 1 }
    for slot in own { expect index.at(slot) == expected }
  }
}

test "each event is found in its possession" (sizes: List<u8>) {
  expect_each_event_in_its_possession(sizes.first_items(20).map(size => Int(size) + 1))
}

test "possessions at the edges of a window" {
  expect_each_event_in_its_possession([each(1, 62, 63, 64, 126), each(1, 62, 63, 64, 127), 1])
}

test "words that leave an event out of every possession are refused" {
  full = u64(0x8000_0000_0000_0001)
  cases: List<(rows.Row, Bool)> = [
    ([full, 2, 1, 1, 1, 1, 1, 1], true),
    ([2, 1, 1, 1, 1, 1, 1, 1], false),
    ([3, 2, 1, 1, 1, 1, 1, 1], false),
    ([full, 0, 1, 1, 1, 1, 1, 1], false),
    ([3, 1, 1, 1, 1, 1, 1, 3], false),
  ]

  for (words, is_valid) in cases {
    bytes = bytes_of(words)
    expect (PossessionBits.of(SavedBits { bytes }) is not none) == is_valid
    expect PossessionBits.of(SavedBits { bytes: bytes[..56] }) is none
  }
}
