import random
import ./events { Event }
import ./plain_search { PlainMatch }
import ./samples { Step, season_of }

// Searches each block, and numbers the matches' events from the start of the season.
fn search_season(possessions: [List<Event>], query: Query) -> (List<PlainMatch>, Int) {
  var matches = List<PlainMatch>(), points = 0
  for bytes in block.of_possessions(possessions) {
    source = block.decode(bytes) else panic("it was just written")
    findings = find(source.reader(), Landmarks.locate(source, query.wanted, query.ruled_out), query)
    points += findings.points
    for found in findings.matches {
      (number, start) = (found.possession.number, found.possession.start)
      offset = possessions[..number].sum(own => own.size)
      matches.push(PlainMatch {
        possession: number,
        first: offset + steps_between(start, found.stretch.first),
        last: offset + steps_between(start, found.stretch.last),
        ticks: found.stretch.ticks,
        points: found.points,
      })
    }
  }

  (matches, points)
}

// Returns the first and last event of each match.
fn stretches(text: Str, query: Query) -> List<(Int, Int)> {
  search_season(season_of(text), query).0.map(found => (found.first, found.last))
}

const screen_drive = Query { wanted: [:screen, :drive] }

test "the actions have to come in order, with anything between them" {
  expect stretches("screen@0 pass@1 roll@2 drive@3", screen_drive) == [(0, 3)]
  expect stretches("drive@0 screen@1", screen_drive) == []
}

test "an action that's wanted twice has to happen twice" {
  expect stretches("pass@0 | pass@1 cut@2 pass@3", Query { wanted: [:pass, :pass] }) == [(1, 3)]
}

test "a match never crosses into another possession, even on the same tick" {
  expect stretches("screen@5 | drive@5", screen_drive) == []
  expect stretches("screen@0 drive@50 screen@60 | drive@60", screen_drive) == [(0, 1)]
}

test "a match may take just as long as the limit, and no longer" {
  expect stretches("screen@10 drive@40", Query { ..screen_drive, max_ticks: 30 }) == [(0, 1)]
  expect stretches("screen@10 drive@41", Query { ..screen_drive, max_ticks: 30 }) == []
  expect stretches("screen@10 drive@10", Query { ..screen_drive, max_ticks: 0 }) == [(0, 1)]
}

test "a late start is found when the first one is over the limit" {
  expect stretches("screen@0 screen@90 drive@100", Query { ..screen_drive, max_ticks: 10 })
    == [(1, 2)]
}

test "a ruled-out action only matters inside the match" {
  query = Query { ..screen_drive, ruled_out: [:cut, :foul] }
  expect stretches("screen@0 foul@1 drive@2", query) == []
  expect stretches("foul@0 screen@0 drive@2 foul@2", query) == [(1, 2)]
  expect stretches("screen@0 foul@1 drive@2 screen@3 drive@90", query) == [(3, 4)]
  expect stretches("screen@0 drive@2", Query { ..screen_drive, ruled_out: [:drive] }) == []
}

test "the tightest takes the least time, then has the fewest events, then is the earliest" {
  expect stretches("screen@0 drive@9 screen@10 pass@11 drive@12", screen_drive) == [(2, 4)]
  expect stretches("screen@0 pass@1 drive@2 screen@10 drive@12", screen_drive) == [(3, 4)]
  expect stretches("screen@0 drive@2 screen@10 drive@12", screen_drive) == [(0, 1)]
}

test "a possession that matches twice has its points counted once" {
  text = "screen@0 drive@1 screen@2 drive@3 made_two@4 foul@4 made_free_throw@4 | made_three@9"
  (matches, points) = search_season(season_of(text), screen_drive)
  expect matches.size == 1 and points == 3
}

test "an empty season has no matches" { expect search_season([], screen_drive).0 == [] }

fn expect_same_as_plain(steps: [Step], query: Query) -> Int {
  possessions = samples.possessions_of(steps)
  expected = plain_search.find(possessions, query)
  expect search_season(possessions, query) == (expected, expected.sum(found => found.points))
  expected.size
}

test "any query matches the plain search" (steps: List<Step>, query: Query) {
  _ = expect_same_as_plain(steps, query)
}

// With few actions and short waits, stretches overlap and tie all the time.
test "crowded seasons match the plain search" {
  few: List<Action> = [:screen, :drive, :pass, :made_two, :made_three]
  var rng = random.new(1), match_count = 0
  for _ in 0..200 {
    steps = List.filled_by(200, _ => Step {
      action: few[rng.below(few.size)],
      wait: u16(rng.below(3)),
      begins_possession: rng.below(10) == 0,
    })

    query = Query {
      wanted: List.filled_by(rng.between(1, 4), _ => few[rng.below(3)]),
      ruled_out: List.filled_by(rng.below(3), _ => few[rng.between(2, 4)]),
      max_ticks: if rng.chance(0.5) { rng.below(8) } else { none },
    }

    match_count += expect_same_as_plain(steps, query)
  }

  expect match_count > 500
}
