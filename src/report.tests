fn last_line(matched: Tally, searched: Tally) -> Text {
  summary(matched, searched, none).lines().last() else panic("a summary isn't empty")
}

test "points per possession that are halfway between two hundredths are rounded up" {
  expect last_line(Tally { possessions: 40, points: 43 }, Tally { possessions: 200, points: 201 })
    == "Points per possession: 1.08, against 1.01 for all possessions"
}

test "points per possession are the nearest hundredth, with two places" {
  for possessions in 1..=200 {
    for points in 0..=3 * possessions {
      (whole, some(places)) = average(Tally { possessions, points }).cut('.') else panic("no point")
      hundredths = "{whole}{places}".to_int() else panic("not a number")
      excess = hundredths * possessions - 100 * points
      expect places.size == 2 and -possessions < 2 * excess <= possessions
    }
  }
}
