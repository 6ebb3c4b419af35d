import ./block
import ./block_search
import ./samples

test "a run has to go on from the one before, or begin a later season" {
  earlier = Run { start: (2, 5), end: (2, 9) }
  followers = [1, 2, 3, 4]
    .flat_map(season => [0, 5, 8, 9, 10].map(possession => (season, possession)))
    .filter(start => earlier.is_followed_by(Run { start, end: start }))
  expect followers == [(2, 9), (3, 0), (4, 0)]
}

test "blocks and seasons add up, with empty totals between them" {
  query = Query { wanted: [[:pass]] }
  possessions = samples.season_of("pass@0 pass@1 made_two@2 | made_three@3 | pass@4 made_three@5")
  var all = Totals.new()
  for season in [1, 3] {
    var own = Totals.new()
    for bytes in samples.blocks_of(possessions, each(1, 2, 3)) {
      source = block.decode(bytes) else panic("it was just written")
      matched = block_search.find(source, query, none).tally
      own.add(Totals.of_block(season, source, query, matched))
      own.add(Totals.new())
    }

    all.add(own)
  }

  expect all.matched == Tally { possessions: 4, points: 10 }
  expect all.searched == Tally { possessions: 6, points: 16 }
  expect all.run == Run { start: (1, 0), end: (3, 3) }
}
