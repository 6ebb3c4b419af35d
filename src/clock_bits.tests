import ./samples

// Each possession has seven events, or all of them if `is_one_possession`.
fn expect_same_ticks(waits: [Int], is_one_possession: Bool) -> PlaneCount {
  var ticks: List<Int> = [1000]
  for wait in waits { ticks.push(ticks[ticks.size - 1] + wait) }

  var bounds = List<Size>()
  for start in 0..ticks.size by (if is_one_possession { ticks.size } else { 7 }) {
    bounds.push(start)
  }

  bounds.push(ticks.size)
  spans = samples.spans_of(bounds)
  starts = spans.flat_map(span => copy span.starts.le_bytes()[..])
  var bytes = List<u8>()
  plane_count = write(edit bytes, ticks, spans)
  planes = bytes.chunks(starts.size).map(part => SavedBits { bytes: part })
  clock = ClockBits { first_tick: 1000, planes }
  indexes = [false, true].map(gathers => clock.index(SavedBits { bytes: starts }, gathers))
  for window, span in spans {
    for bit in 0..window_size(span.starts) {
      for index in indexes {
        expect index.tick_at(64 * window + bit) == ticks[span.first + bit]
      }
    }
  }

  plane_count
}

test "each event's tick comes back" (waits: List<u32>, is_one_possession: Bool) {
  _ = expect_same_ticks(waits.map(wait => Int(wait)), is_one_possession)
}

test "the planes are just enough for the longest wait" {
  (longest, plane_count) = each((0, 0), (1, 1), (127, 7), (128, 8), (256, 9), (1 << 40, 41))
  waits = List.filled_by(700, i => if i % 5 == 0 { longest } else { i * i % (longest + 1) })
  expect expect_same_ticks(waits, each(false, true)) == plane_count
}
