import ./samples

test "a season gives back every event, with its tick and its possession" (
  steps: List<samples.Step>,
) {
  expect_same_events(samples.possessions_of(steps))
}

test "a long season does too, across bursts of events and long silences" {
  steps = List.filled_by(1000, i => samples.Step {
    action: Action.all[i * i % Action.all.size],
    wait: if i % 97 == 0 { 60_000 } else if i % 400 < 200 { 0 } else { 9 },
    begins_possession: i % 7 == 0 and i < 700,
  })

  expect_same_events(samples.possessions_of(steps))
}

fn expect_same_events(possessions: [List<Event>]) {
  season = Season.of_possessions(possessions)
  var start = 0
  for number, events in possessions {
    expected = Possession { number, start, end: start + events.size }
    expect season.possession(number) == expected
    expect season.points(start, expected.end) == samples.points_of(events)
    for offset, event in events {
      expect season.action_at(start + offset) == event.action
      expect season.tick_of(start + offset) == event.tick
      expect season.possession_of(start + offset) == expected
    }

    start += events.size
  }

  expect season.event_count() == start and season.possession_count() == possessions.size
}

test "parts that don't describe the same events are refused" {
  two_events = WaveletTree.of_symbols([0, 1])
  starts = BitVector.of_ones(2, [0])
  clock = BitVector.of_ones(5, [1, 4])
  expect Season.of_parts(two_events, starts, clock) is not none

  expect Season.of_parts(WaveletTree.of_symbols([0, 31]), starts, clock) is none
  expect Season.of_parts(two_events, BitVector.of_ones(3, [0]), clock) is none
  expect Season.of_parts(two_events, BitVector.of_ones(2, [1]), clock) is none
  expect Season.of_parts(two_events, starts, BitVector.of_ones(5, [1])) is none
}
