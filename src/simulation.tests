import ./action { Action }
import ./game_clock { ticks_per_quarter }
import ./plain_simulation
import ./samples { Event }
import ./tendencies { at_the_horn, followers }

fn blocks_played(seed: Int, season_number: Int, games: Games) -> List<List<u8>> {
  var seasons = Seasons.new(seed, season_number, 1, games), blocks = List<List<u8>>()
  for round in 0..round_count(games) { blocks.extend(seasons.play_round(round)[0]) }
  blocks
}

fn possessions_played(seed: Int, season_number: Int, games: Games) -> List<List<Event>> {
  blocks_played(seed, season_number, games).flat_map(bytes => {
    samples.possessions_in(block.decode(bytes) else panic("it was just written"))
  })
}

test "the events are those of the plain simulation" (seed: Int, season_number: u8) {
  expect possessions_played(seed, season_number, 1)
    == plain_simulation.play_season(seed, season_number, 1)
}

test "they are over several blocks too" {
  expect blocks_played(3, 2, 43).size == 2
  expect possessions_played(3, 2, 43) == plain_simulation.play_season(3, 2, 43)
}

test "a seed and a season's number decide the season" {
  expect blocks_played(7, 1, 1) == blocks_played(7, 1, 1)
  expect blocks_played(7, 1, 1) != blocks_played(7, 2, 1)
  expect blocks_played(7, 1, 1) != blocks_played(8, 1, 1)
}

test "time runs forward, and each possession stays in its quarter" (seed: Int) {
  var tick = 0
  for events in possessions_played(seed, 1, 1) {
    expect events[0].action is :inbound | :defensive_rebound | :steal
    for event in events {
      expect tick <= event.tick < quarters_per_game * ticks_per_quarter
      expect event.tick / ticks_per_quarter == events[0].tick / ticks_per_quarter
      tick = event.tick
    }
  }
}

test "the games look like basketball, and have every action" {
  games = 40
  possessions = possessions_played(1, 1, games)
  points = possessions.sum(events => samples.points_of(events))
  expect 185 <= possessions.size / games <= 215
  expect 105 <= 100 * points / possessions.size <= 120

  seen = Set.of(possessions.flat_map(events => events.map(event => event.action)))
  expect seen.size == Action.all.size
}

test "each action's followers add up to 100 percent" {
  expect at_the_horn.sum(chance => chance.1) == 100
  for action in Action.all {
    if Int(action) < Int(Action.foul) { expect followers(action).sum(chance => chance.1) == 100 }
  }
}
