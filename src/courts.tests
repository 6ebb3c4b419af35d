import ./action { Action }
import ./plain_simulation

// Plays the games in two goes, and compares each season's events with the plain simulation's.
fn expect_same_as_plain(seed: Int, first_season: Int, count: Int, games: u16) {
  var courts = Courts.new(seed, first_season, count)
  var logs = List.filled(count, Log {}), seasons = List.filled(count, List<PackedEvent>())
  for (first, end) in [(u16(0), u16(1)), (u16(1), 4 * games)] {
    courts.play(first, end, edit logs)
    for lane, log in logs { seasons[lane].extend(log.events[..log.size]) }
  }

  for lane, packed in seasons {
    expected = plain_simulation.play_season(seed, first_season + lane, games).flat_map(events => {
      List.filled_by(events.size, i => (events[i].action, events[i].tick, i == 0))
    })

    expect packed.map(event => (Action.all[action_of(event)], tick_of(event), is_opening(event)))
      == expected
  }
}

test "a season's events are those of the plain simulation" (seed: Int, season: u8) {
  expect_same_as_plain(seed, season, 1, 1)
}

test "they are in every lane" { expect_same_as_plain(5, 1, each(9, 32), 3) }
