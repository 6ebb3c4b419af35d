import ./samples

test "a seed and a season's number decide the season" {
  expect play_season(7, 1, 1) == play_season(7, 1, 1)
  expect play_season(7, 1, 1) != play_season(7, 2, 1)
  expect play_season(7, 1, 1) != play_season(8, 1, 1)
}

test "time runs forward, and each possession stays in its quarter" (seed: Int) {
  var tick = 0
  for events in play_season(seed, 1, 1) {
    expect events[0].action is :inbound | :defensive_rebound | :steal
    for event in events {
      expect tick <= event.tick < quarters_per_game * ticks_per_quarter
      expect event.tick / ticks_per_quarter == events[0].tick / ticks_per_quarter
      tick = event.tick
    }
  }
}

test "the games look like basketball, and have every action" {
  games = 40
  possessions = play_season(1, 1, games)
  points = possessions.sum(events => samples.points_of(events))
  expect 185 <= possessions.size / games <= 215
  expect 105 <= 100 * points / possessions.size <= 120

  seen = Set.of(possessions.flat_map(events => events.map(event => event.action)))
  expect seen.size == Action.all.size
}

test "each action's followers add up to 100 percent" {
  expect at_the_horn.sum(chance => chance.1) == 100
  for action in Action.all {
    if Int(action) < Int(Action.foul) { expect followers(action).sum(chance => chance.1) == 100 }
  }
}
