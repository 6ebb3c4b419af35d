import random
import ./action { Action }
import ./block_search
import ./plain_search { PlainMatch }
import ./samples { Event, NextEvent, QueryMix, season_of }
import ./tally { Tally }

// Searches each block, and numbers the matches' events from the start of the season.
fn search_season(
  possessions: [List<Event>],
  query: Query,
  to_beat: (Int, Int)? = none,
) -> (List<PlainMatch>, Tally) {
  var matches = List<PlainMatch>(), total = Tally {}
  for bytes in samples.blocks_of(possessions) {
    source = block.decode(bytes) else panic("it was just written")
    outcome = block_search.find(source, query, to_beat)
    matches.append(outcome.listed.map(found => plain_match(possessions, found)))
    total.add(outcome.tally)
  }

  (matches, total)
}

fn plain_match(possessions: [List<Event>], found: Match) -> PlainMatch {
  (number, start) = (found.possession.number, found.possession.start)
  offset = possessions[..number].sum(own => own.size)
  PlainMatch {
    possession: number,
    first: offset + events_apart(start, found.stretch.first),
    last: offset + events_apart(start, found.stretch.last),
    ticks: found.stretch.ticks,
    points: found.points,
  }
}

// Returns the first and last event of each match.
fn stretches(text: Str, query: Query) -> List<(Int, Int)> {
  search_season(season_of(text), query).0.map(found => (found.first, found.last))
}

const screen_drive = Query { wanted: [[:screen], [:drive]] }

test "the actions have to come in order, with anything between them" {
  expect stretches("screen@0 pass@1 roll@2 drive@3", screen_drive) == [(0, 3)]
  expect stretches("drive@0 screen@1", screen_drive) == []
}

test "an action that's wanted twice has to happen twice" {
  expect stretches("pass@0 | pass@1 cut@2 pass@3", Query { wanted: [[:pass], [:pass]] }) == [(1, 3)]
}

test "a match never crosses into another possession, even on the same tick" {
  expect stretches("screen@5 | drive@5", screen_drive) == []
  expect stretches("screen@0 drive@50 screen@60 | drive@60", screen_drive) == [(0, 1)]
}

test "a match may take just as long as the limit, and no longer" {
  expect stretches("screen@10 drive@40", Query { ..screen_drive, max_ticks: 30 }) == [(0, 1)]
  expect stretches("screen@10 drive@41", Query { ..screen_drive, max_ticks: 30 }) == []
  expect stretches("screen@10 drive@10", Query { ..screen_drive, max_ticks: 0 }) == [(0, 1)]
}

test "a late start is found when the first one is over the limit" {
  expect stretches("screen@0 screen@90 drive@100", Query { ..screen_drive, max_ticks: 10 })
    == [(1, 2)]
}

test "a ruled-out action only matters inside the match" {
  query = Query { ..screen_drive, ruled_out: [:cut, :foul] }
  expect stretches("screen@0 foul@1 drive@2", query) == []
  expect stretches("foul@0 screen@0 drive@2 foul@2", query) == [(1, 2)]
  expect stretches("screen@0 foul@1 drive@2 screen@3 drive@90", query) == [(3, 4)]
  expect stretches("screen@0 drive@2", Query { ..screen_drive, ruled_out: [:drive] }) == []
}

test "the tightest takes the least time, then has the fewest events, then is the earliest" {
  expect stretches("screen@0 drive@9 screen@10 pass@11 drive@12", screen_drive) == [(2, 4)]
  expect stretches("screen@0 pass@1 drive@2 screen@10 drive@12", screen_drive) == [(3, 4)]
  expect stretches("screen@0 drive@2 screen@10 drive@12", screen_drive) == [(0, 1)]
}

test "a possession that matches twice has its points counted once" {
  text = "screen@0 drive@1 screen@2 drive@3 made_two@4 foul@4 made_free_throw@4 | made_three@9"
  (matches, total) = search_season(season_of(text), screen_drive)
  expect matches.size == 1 and total == Tally { possessions: 1, points: 3 }
}

const screen_drive_or_cut = Query { wanted: [[:screen], [:drive, :cut]] }

test "any of a step's choices meets it, even if the block lacks the others" {
  expect stretches("screen@0 cut@1 | screen@2 pop@3 | screen@4 drive@5", screen_drive_or_cut)
    == [(0, 1), (4, 5)]
  expect stretches("screen@0 pass@1 cut@2", screen_drive_or_cut) == [(0, 2)]
}

test "each step needs an event of its own, even if the steps share a choice" {
  query = Query { wanted: [[:drive, :cut], [:cut, :lob]] }
  expect stretches("cut@0 | cut@1 drive@2 | cut@3 cut@4 | drive@5 cut@6 lob@6", query)
    == [(3, 4), (6, 7)]
}

test "a possession that matches by two choices is counted once, with its tightest stretch" {
  text = "screen@0 drive@5 screen@10 cut@12 drive@13 made_two@14"
  expect stretches(text, screen_drive_or_cut) == [(2, 3)]
  expect search_season(season_of(text), screen_drive_or_cut).1
    == Tally { possessions: 1, points: 2 }
}

test "a choice that's ruled out is never in a match, and the others still are" {
  text = "screen@0 cut@1 | screen@2 cut@3 drive@4 | screen@5 drive@6 cut@7"
  expect stretches(text, Query { ..screen_drive_or_cut, ruled_out: [:cut] }) == [(5, 6)]
}

test "an empty season has no matches" { expect search_season([], screen_drive).0 == [] }

fn expect_same_as_plain(sequence: [NextEvent], query: Query) -> Int {
  possessions = samples.possessions_of(sequence)
  expected = plain_search.find(possessions, query)
  total = Tally { possessions: expected.size, points: expected.sum(found => found.points) }
  expect search_season(possessions, query) == (expected, total)

  // With a match to beat, only the tighter ones are listed, and the totals stay the same.
  for rival in expected.first_items(2) {
    to_beat = (rival.ticks, rival.last - rival.first)
    tighter = expected.filter(found => (found.ticks, found.last - found.first) < to_beat)
    expect search_season(possessions, query, to_beat) == (tighter, total)
  }

  expected.size
}

test "any query matches the plain search" (sequence: List<NextEvent>, query: Query) {
  _ = expect_same_as_plain(sequence, Query { ..query, team: none })

  // Made-up events have no teams.
  if query.team is not none {
    expect search_season(samples.possessions_of(sequence), query) == ([], Tally {})
  }
}

// With few actions and short waits, stretches overlap and tie all the time.
test "crowded seasons match the plain search" {
  few: List<Action> = [:screen, :drive, :pass, :made_two, :made_three]
  mix = QueryMix {
    wanted: few[..3],
    ruled_out: few[2..],
    most_steps: 4,
    most_choices: each(1, 3),
    limits_below: 8,
  }

  var rng = random.new(1), match_count = 0
  for _ in 0..200 {
    sequence = List.filled_by(200, _ => NextEvent {
      action: few[rng.below(few.size)],
      wait: u16(rng.below(3)),
      begins_possession: rng.below(10) == 0,
    })

    match_count += expect_same_as_plain(sequence, mix.draw(edit rng))
  }

  expect match_count > 500
}

// These have windows to leap over, waits that wrap the saved bits of the clock many times in one
// stretch, and possessions that are longer than a window.
test "sparse, slow and long possessions match the plain search" {
  (possession_size, rare_share) = each((5, 40), (5, 3), (30, 10), (70, 10))
  (longest_wait, most_choices) = (each(1, 100, 5000), each(1, 3))
  kinds: List<Action> = [:pass, :dribble, :screen, :made_two, :lob, :steal, :made_three]
  var rng = random.new(longest_wait + possession_size), match_count = 0
  sequence = List.filled_by(1000, _ => NextEvent {
    action: kinds[if rng.below(rare_share) == 0 { rng.between(4, 6) } else { rng.below(4) }],
    wait: u16(rng.between(0, longest_wait)),
    begins_possession: rng.below(possession_size) == 0,
  })

  mix = QueryMix {
    wanted: kinds[..6],
    ruled_out: kinds[3..],
    most_steps: 4,
    most_choices,
    limit_chance: 0.7,
    limits_below: 8 * longest_wait,
  }

  for _ in 0..8 {
    match_count += expect_same_as_plain(sequence, mix.draw(edit rng))
  }

  expect match_count > 0
}

// Returns a query for each way of taking one choice from every step.
fn separate_queries(query: Query) -> List<Query> {
  var ways: List<List<Choices>> = [[]]
  for choices in query.wanted {
    ways = ways.flat_map(way => choices.map(action => {
      var longer = copy way
      longer.push([action])
      longer
    }))
  }

  ways.map(wanted => Query { ..query, wanted })
}

test "a search with choices finds what the separate searches do, each possession once" (seed: u32) {
  var rng = random.new(seed)
  kinds = List.filled_by(7, _ => Action.all[rng.below(Action.all.size)])
  possession_size = [6, 12, 70][rng.below(3)]
  possessions = samples.possessions_of(List.filled_by(300, _ => NextEvent {
    action: kinds[rng.below(kinds.size)],
    wait: u16(rng.below(3)),
    begins_possession: rng.below(possession_size) == 0,
  }))

  mix = QueryMix {
    wanted: kinds[..5],
    ruled_out: kinds[4..],
    most_choices: 3,
    most_ruled_out: 1,
    limits_below: 8,
  }

  query = mix.draw(edit rng)
  var expected = separate_queries(query).flat_map(one => search_season(possessions, one).0)
  expected.sort_by(found => (found.possession, found.ticks, found.last - found.first, found.first))
  expected.dedup_by(found => found.possession)
  total = Tally { possessions: expected.size, points: expected.sum(found => found.points) }
  expect search_season(possessions, query) == (expected, total)
}

test "a stretch can fill a window, or run over several" {
  between = each(61, 62, 200)
  text = "screen@0 {"pass@1 ".repeat(between)}drive@2"
  expect stretches(text, Query { ..screen_drive, max_ticks: 2 }) == [(0, between + 1)]
  expect stretches(text, Query { ..screen_drive, max_ticks: 1 }) == []
  expect stretches(text, Query { wanted: List.filled(between, [Action.pass]) }) == [(1, between)]
}
