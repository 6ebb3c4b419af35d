// `find` prints what a search that tries every stretch does.
import random
import server/scenarios { run_command, write_file }
import ../action { Action }
import ../main { import_league, with_league, with_machine }
import ../matching { Query }
import ../plain_archive { file_of }
import ../plain_listing { Request }
import ../plain_simulation
import ../samples { NextEvent, Played, QueryMix }

// Expects `find league` to print what the plain search finds. `arguments` spells the query.
fn expect_plain_listing(seasons: [List<Played>], arguments: Str, request: Request) {
  var command = "find league {arguments}"
  command.add(if request.top is some(count) { " --top {count}" } else { " --all" })
  if request.team is some(name) { command.add(" --team {name}") }
  outcome = run_command(command)
  expect outcome.exit_code == 0

  expected = plain_listing.of(seasons, request)
  lines = outcome.stdout.lines()
  table = lines[..lines.size - expected.summary.size]
  expect table.map(line => line.words().list().join(" ")) == expected.table
  expect lines[table.size..].map(line => copy line) == expected.summary
}

fn arguments_of(query: Query) -> Text {
  var arguments = query.wanted.map(choices => choices.map(action => action.label()).join("/"))
  for action in query.ruled_out { arguments.push("--without {action.label()}") }
  if query.max_ticks is some(ticks) { arguments.push("--within {100 * ticks + 99}ms") }
  arguments.join(" ")
}

test "find agrees with the plain search, over several seasons" with scenarios {
  (arguments, query) = each(
    ("pass", Query { wanted: [[:pass]] }),
    ("pass pass --within 3s", Query { wanted: [[:pass], [:pass]], max_ticks: 30 }),
    (
      "screen/pass pass/cut made-two/missed-three",
      Query { wanted: [[:screen, :pass], [:pass, :cut], [:made_two, :missed_three]] },
    ),
    (
      "screen drive --without roll --without pass",
      Query { wanted: [[:screen], [:drive]], ruled_out: [:roll, :pass] },
    ),
  )

  seasons = [1, 2].map(number => samples.as_made_up(plain_simulation.play_season(1, number, 1)))
  request = Request { query, top: each(3, 1000) }
  with_league(() => expect_plain_listing(seasons, arguments, request))
}

const few: List<Action> = [:screen, :drive, :pass, :made_two, :made_three, :made_free_throw]
const crowded = QueryMix { wanted: few[..3], ruled_out: few[3..], most_choices: 3, limits_below: 6 }

// With few actions and short waits, matches tie across blocks and seasons, and the bar that they
// have to beat moves often. There are more seasons than can be searched at once.
test "find agrees with the plain search, however the seasons are cut into blocks" (seed: u32)
    with scenarios {
  var rng = random.new(seed)
  seasons = List.filled_by(rng.between(1, 20), _ => {
    samples.possessions_of(List.filled_by(rng.between(1, 40), _ => NextEvent {
      action: few[rng.below(if rng.chance(0.7) { 3 } else { few.size })],
      wait: u16(rng.below(3)),
      begins_possession: rng.below(6) == 0,
    }))
  })

  query = QueryMix { ..crowded, most_choices: each(1, 3) }.draw(edit rng)
  file = file_of(seasons.map(season => samples.blocks_of(season, rng.between(1, 4))))
  played = seasons.map(season => samples.as_made_up(season))
  with_machine(() => {
    write_file("league", file)
    tops: List<Int?> = [none, 0, 1, 4, 13, 1000]
    for top in tops {
      expect_plain_listing(played, arguments_of(query), Request { query, top })
    }
  })
}

test "find agrees with the plain search on imported seasons, for each team and for all" (seed: u32)
    with scenarios {
  var rng = random.new(seed)
  teams = ["BOS", "bos", "GS"][..rng.between(1, 3)]
  seasons = List.filled_by(rng.between(1, 3), _ => {
    samples.draw_played(edit rng, rng.between(1, 40), teams[..rng.between(1, teams.size)], few)
  })

  query = QueryMix { ..crowded, most_choices: each(1, 3), most_ruled_out: 1 }.draw(edit rng)
  var names: List<Text?> = [none]
  for own in seasons.flat_map(season => copy season) { names.push_unique(own.team) }
  with_machine(() => {
    import_league(seasons)
    tops: List<Int?> = [none, 0, 3]
    for top in tops {
      for team in names {
        expect_plain_listing(seasons, arguments_of(query), Request { query, team, top })
      }
    }
  })
}
