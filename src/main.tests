// The simulated machines on which tests run the real main, and the tests of the command line
// itself. What the commands do is tested in commands/.
import server/scenarios { CommandResult, read_file_bytes, run_command, write_file }
import ./plain_archive { file_of, v1_file_of }
import ./sample_csvs { Csvs, last_minute, scouted }
import ./samples { Played }

// Runs a test's commands on a machine that has no files.
pub fn with_machine(scene: fn()) { scenarios.run(main, autostart: false, scene: scene) }

// Runs a test's commands on a machine where the file `league` has two seasons of one game.
pub fn with_league(scene: fn()) {
  with_machine(() => {
    expect run_command("make league --seasons 2 --games 1")
      == CommandResult { stdout: "Saved 2 seasons of 1 game.\n" }
    scene()
  })
}

// Runs a test's commands on a machine where the file `drills` has two seasons, written by hand. It
// does so with a block for each season, with one for each possession, and in the earlier formats.
pub fn with_drills(scene: fn()) {
  seasons = [
    """
      screen@0 roll@12 drive@20 corner_pass@31 made_three@40 |
      screen@100 | drive@101 corner_pass@102 missed_three@110 |
      screen@36000 drive@36005 screen@36010 drive@36040 made_two@36050 foul@36050 made_free_throw@36050
      """,
    "inbound@0 | screen@2955 switch@2957 pass@2958 drive@2960 turnover@2970",
  ].map(text => samples.season_of(text))

  file = each(
    file_of(seasons.map(season => samples.blocks_of(season))),
    file_of(seasons.map(season => samples.blocks_of(season, 1))),
    file_of(seasons.map(season => samples.blocks_of(season, 1)), version: 2),
    v1_file_of(seasons),
  )

  with_machine(() => {
    write_file("drills", file)
    scene()
  })
}

// Runs a test's commands on a machine that has these CSVs, and the file `league`, which was
// imported from them.
pub fn with_imported(sample: Csvs, scene: fn()) {
  with_machine(() => {
    for (name, text) in sample.files { write_file("./{name}", text) }
    expect run_command("import league {sample.files.map(file => file.0).join(" ")}")
      == printed(sample.saved)
    scene()
  })
}

// Imports these seasons as the file `league`.
pub fn import_league(seasons: [List<Played>]) {
  for index, season in seasons { write_file("./{index}.csv", sample_csvs.csv_of(season)) }
  names = List.filled_by(seasons.size, index => "{index}.csv")
  expect run_command("import league {names.join(" ")}").exit_code == 0
}

// These are what `make league --seasons 2 --games 1` wrote in the earlier formats.
pub const v1_league: [u8] = embed "../test/league.v1"
pub const v2_league: [u8] = embed "../test/league.v2"

pub fn printed(text: Str) -> CommandResult { CommandResult { stdout: "{text}\n" } }

pub fn refusal(exit_code: u8, message: Str) -> CommandResult {
  CommandResult { exit_code, stderr: "plays: {message}\n" }
}

test "the help shows a step with choices" with scenarios {
  with_imported(scouted, () => {
    expect run_command("find --help").stdout.contains("drive/cut")
  })
}

test "an option that takes one value can't be given twice, even with the same one" with scenarios {
  with_imported(last_minute, () => {
    before = read_file_bytes("league")
    for (command, option, first, other) in [
      ("find league screen", "--team", "BOS", "NYK"),
      ("find league screen", "--within", "1s", "9s"),
      ("find league screen", "--top", "10", "2"),
      ("make league --games 1", "--seasons", "1", "2"),
      ("make new", "--games", "1", "2"),
      ("make league --games 1", "--seed", "4", "5"),
    ] {
      for again in ["{option} {other}", "{option} {first}", "{option}={other}"] {
        expect run_command("{command} {option} {first} {again}")
          == refusal(2, "{option} was given twice (see --help)")
      }
    }

    expect read_file_bytes("league") == before and read_file_bytes("new") is none
  })
}

test "--without can be repeated anywhere among the steps, and so can --all" with scenarios {
  with_imported(last_minute, () => {
    expected = printed("""
      season  possession  team  game  quarter    clock  seconds  points  stretch
           1           1   NYK     7        4   0:40.0      3.0       3  screen made-three
           1           4   BOS     7        4   0:04.0      4.0       2  screen (pass) made-two

      Matching possessions: 2 of 4
      Points they scored: 5
      Points per possession: 2.50, against 2.25 for all possessions
      """)
    for query in [
      "screen --without switch made-two/made-three --without foul --within 4s",
      "--without foul --without switch screen --without foul made-two/made-three",
      "screen made-two/made-three --all --without switch --without foul --all",
    ] {
      expect run_command("find league {query}") == expected
    }
  })
}
