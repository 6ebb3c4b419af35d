import random
import ./block
import ./block_search
import ./matching { Query }
import ./possession_bits { Possession }
import ./samples
import ./search { Stretch }

test "a row's numbers are the same whichever way they're written" {
  // These are at the edges of a column, or of the digits that are looked up together.
  edges = [
    0,
    8,
    9,
    10,
    99,
    100,
    7199,
    7200,
    9998,
    9999,
    10_000,
    100_001,
    99_999_998,
    99_999_999,
    1 << 55,
  ]
  var rng = random.new(1)
  for _ in 0..2000 {
    numbers =
      List.filled_by(5, _ => edges[rng.below(if rng.chance(0.7) { 10 } else { edges.size })])
    found = Match {
      possession: Possession { number: numbers[0], start: 0, end: 1 },
      stretch: Stretch { first: 0, last: 0, ticks: numbers[1] },
      tick: if rng.chance(0.5) { numbers[2] } else { rng.below(300_000_000) },
      points: numbers[3],
    }

    (own, time) = (Team.read(["", "7", "GS09"][rng.below(3)]), game_clock.time_at(found.tick))
    var quick = [u8(0); longest_numbers], wide = [u8(0); longest_numbers]
    quick_size = write_numbers(edit quick, numbers[4], found, own, time)
    wide_size = write_wide_numbers(edit wide, numbers[4], found, own, time)
    expect quick[..quick_size] == wide[..wide_size]
  }
}

test "a stretch that runs over several windows is written whole" {
  bytes =
    samples.blocks_of(samples.season_of("cut@0 {"missed_free_throw@1 ".repeat(70)}lob@2 cut@3"))[0]
  source = block.decode(bytes) else panic("it was just written")
  query = Query { wanted: [[:cut], [:lob], [:cut]] }
  var lines = List<u8>()
  write(edit lines, source.reader(), 1, block_search.find(source, query, none).listed, query.wanted)
  expect lines[61..].utf8_lossy() == "cut {"(missed-free-throw) ".repeat(70)}lob cut\n"
}

test "a stretch has the actions that happened, and each step takes the first that meets it" {
  bytes = samples.blocks_of(samples.season_of("handoff@0 pass@1 cut@2 drive@3 made_three@4"))[0]
  source = block.decode(bytes) else panic("it was just written")
  cases: List<(List<Choices>, Text)> = [
    ([[:lob, :drive]], "drive"),
    (
      [[:screen, :handoff], [:drive, :cut], [:made_two, :made_three]],
      "handoff (pass) cut (drive) made-three",
    ),
    ([[:pass], [:drive, :cut], [:cut, :drive]], "pass cut drive"),
  ]

  for (wanted, stretch) in cases {
    listed = block_search.find(source, Query { wanted }, none).listed
    var lines = List<u8>()
    write(edit lines, source.reader(), 1, listed, wanted)
    expect lines[61..].utf8_lossy() == "{stretch}\n"
  }
}
