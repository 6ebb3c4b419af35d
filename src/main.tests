// The simulated machines on which tests run the real main, and the tests of the command line
// itself. What the commands do is tested in commands/.
import random
import server/scenarios { CommandResult, read_file_bytes, run_command, write_file }
import ./plain_archive { file_of, old_file_of }
import ./plain_simulation
import ./sample_csvs { Csvs, last_minute, scouted, two_seasons }
import ./samples { Event, Played, clock_text }

// Runs a test's commands on a machine that has no files.
pub fn with_machine(scene: fn()) { scenarios.run(main, autostart: false, scene: scene) }

// Runs a test's commands on a machine where the file `league` has two seasons of one game.
pub fn with_league(scene: fn()) {
  with_machine(() => {
    expect run_command("make league --seasons 2 --games 1")
      == CommandResult { stdout: "Saved 2 seasons of 1 game.\n" }
    scene()
  })
}

// Runs a test's commands on a machine where the file `drills` has two seasons, written by hand. It
// does so with a block for each season, with one for each possession, and in the earlier formats.
pub fn with_drills(scene: fn()) {
  seasons = [
    """
      screen@0 roll@12 drive@20 corner_pass@31 made_three@40 |
      screen@100 | drive@101 corner_pass@102 missed_three@110 |
      screen@36000 drive@36005 screen@36010 drive@36040 made_two@36050 foul@36050 made_free_throw@36050
      """,
    "inbound@0 | screen@2955 switch@2957 pass@2958 drive@2960 turnover@2970",
  ].map(text => samples.season_of(text))

  file = each(
    file_of(seasons.map(season => samples.blocks_of(season))),
    file_of(seasons.map(season => samples.blocks_of(season, 1))),
    file_of(seasons.map(season => samples.blocks_of(season, 1)), version: 2),
    old_file_of(seasons),
  )

  with_machine(() => {
    write_file("drills", file)
    scene()
  })
}

// Runs a test's commands on a machine that has these CSVs, and the file `league`, which was
// imported from them.
pub fn with_imported(sample: Csvs, scene: fn()) {
  with_machine(() => {
    for (name, text) in sample.files { write_file("./{name}", text) }
    expect run_command("import league {sample.files.map(file => file.0).join(" ")}")
      == printed(sample.saved)
    scene()
  })
}

// Imports these seasons as the file `league`.
pub fn import_league(seasons: [List<Played>]) {
  for index, season in seasons { write_file("./{index}.csv", sample_csvs.csv_of(season)) }
  names = List.filled_by(seasons.size, index => "{index}.csv")
  expect run_command("import league {names.join(" ")}").exit_code == 0
}

// These are what `make league --seasons 2 --games 1` wrote in the earlier formats.
pub const old_league: [u8] = embed "../test/league.v1"
pub const v2_league: [u8] = embed "../test/league.v2"

pub fn printed(text: Str) -> CommandResult { CommandResult { stdout: "{text}\n" } }

pub fn refusal(exit_code: u8, message: Str) -> CommandResult {
  CommandResult { exit_code, stderr: "plays: {message}\n" }
}

test "actions counts the events of all the seasons" with scenarios {
  events = [1, 2]
    .flat_map(number => plain_simulation.play_season(1, number, 1))
    .flat_map(events => copy events)
  with_league(() => {
    rows = run_command("actions league").stdout.lines().map(line => line.words().list().join(" "))
    expect rows == Action.all.map(action => {
      "{action.label()} {events.count(event => event.action == action).with_commas()}"
    })
  })
}

test "a file that the old program made has the same events as a new one" with scenarios {
  with_league(() => {
    write_file("old", old_league)
    write_file("v2", v2_league)
    for command in ["show FILE 1", "show FILE 2", "actions FILE", "find FILE pass drive --all"] {
      expected = run_command(command.replace("FILE", "league"))
      for name in ["old", "v2"] {
        expect run_command(command.replace("FILE", name)) == expected
      }
    }
  })
}

test "a season is the same however many others are made with it" with scenarios {
  with_league(() => {
    expect run_command("make other --seasons 130 --games 1").exit_code == 0
    expect run_command("show other 2") == run_command("show league 2")
    for number in [9, 33, 128, 129, 130] {
      lines = run_command("show other {number}").stdout.lines().map(line => copy line)
      expect lines[1..].map(line => line.words().list()[4]).join(" ")
        == plain_simulation.play_season(1, number, 1)
          .flat_map(events => events.map(event => event.action.label()))
          .join(" ")
    }
  })
}

test "make refuses counts that are out of range" with scenarios {
  with_league(() => {
    for option in ["--seasons 0", "--games 0", "--games 1231"] {
      expect run_command("make other {option}").exit_code == 2
    }

    expect read_file_bytes("other") is none
  })
}

test "show lists a possession's events, or a season's" with scenarios {
  with_drills(() => {
    expect run_command("show drills 1 3") == printed("""
      possession  game  quarter    clock  action
               3     1        1  11:49.9  drive
               3     1        1  11:49.8  corner-pass
               3     1        1  11:49.0  missed-three
      """)
    expect run_command("show drills 2") == printed("""
      possession  game  quarter    clock  action
               1     1        1  12:00.0  inbound
               2     1        1   7:04.5  screen
               2     1        1   7:04.3  switch
               2     1        1   7:04.2  pass
               2     1        1   7:04.0  drive
               2     1        1   7:03.0  turnover
      """)
  })
}

test "show refuses a season or a possession that isn't there" with scenarios {
  with_drills(() => {
    expect run_command("show drills {each(0, 3)}")
      == refusal(2, "the file's seasons are numbered 1 to 2 (see --help)")
    expect run_command("show drills 1 {each(0, 5)}")
      == refusal(2, "that season's possessions are numbered 1 to 4 (see --help)")
  })
}

test "an imported file's rows have a team, and their own game, quarter and clock" with scenarios {
  events =
    samples.season_of("screen@7160 drive@7200 | screen@4200 roll@4201 drive@4255 made_two@4260")
  season = [
    Played { team: "GS", game: 7, quarter: 4, events: events[0] },
    Played { team: "la76", game: 9999, quarter: 14, events: events[1] },
  ]

  file = file_of([samples.imported_blocks_of(season, each(1, 2))], version: 4)
  with_machine(() => {
    write_file("league", file)
    expect run_command("show league 1 1") == printed("""
      possession  team  game  quarter    clock  action
               1    GS     7        4   0:04.0  screen
               1    GS     7        4   0:00.0  drive
      """)
    expect run_command("find league screen drive") == printed("""
      season  possession  team  game  quarter    clock  seconds  points  stretch
           1           1    GS     7        4   0:04.0      4.0       0  screen drive
           1           2  la76  9999       14   5:00.0      5.5       2  screen (roll) drive

      Matching possessions: 2 of 2
      Points they scored: 2
      Points per possession: 1.00, against 1.00 for all possessions
      """)
    expect run_command("find league screen drive --all") == run_command("find league screen drive")
  })
}

test "what's imported can be shown, searched and counted" with scenarios {
  with_imported(two_seasons, () => {
    expect run_command("show league 1") == printed("""
      possession  team  game  quarter    clock  action
               1   NYK     7        4   0:21.0  inbound
               1   NYK     7        4   0:15.5  screen
               1   NYK     7        4   0:15.0  drive
               1   NYK     7        4   0:12.0  made-two
               2   BOS     7        4   0:12.0  inbound
               2   BOS     7        4   0:04.0  screen
               2   BOS     7        4   0:03.5  switch
               2   BOS     7        4   0:02.0  drive
               2   BOS     7        4   0:00.0  made-two
               3   BOS     7        5   5:00.0  screen
               3   BOS     7        5   4:57.0  drive
               3   BOS     7        5   4:56.0  corner-pass
               3   BOS     7        5   4:55.1  made-three
               4   NYK     7        5   0:00.0  screen
               5   NYK  1230        1  12:00.0  drive
               5   NYK  1230        1  11:58.0  turnover
               6    GS  1230        1  11:58.0  steal
               6    GS  1230        1  11:55.0  made-two
      """)
    expect run_command("find league screen made-two --within 4s") == printed("""
      season  possession  team  game  quarter    clock  seconds  points  stretch
           1           1   NYK     7        4   0:15.5      3.5       2  screen (drive) made-two
           2           1   BOS     3        2   6:58.0      4.0       3  screen (drive) made-two
           1           2   BOS     7        4   0:04.0      4.0       2  screen (switch) (drive) made-two

      Matching possessions: 3 of 9
      Points they scored: 7
      Points per possession: 2.33, against 1.33 for all possessions
      """)
    expect run_command("actions league").stdout.contains("screen                         7\n")
  })
}

test "import counts in the singular, and in thousands" with scenarios {
  heading = "game,quarter,clock,possession,team,action\n"
  with_machine(() => {
    write_file("one", "{heading}1,1,0:00,a,A,pass")
    expect run_command("import league one")
      == printed("Saved 1 season, with 1 possession and 1 event.")
    write_file("many", "{heading}{"1,1,0:00,a,A,pass\n1,1,0:00,b,A,pass\n".repeat(500)}")
    expect run_command("import league many one")
      == printed("Saved 2 seasons, with 1,001 possessions and 1,001 events.")
  })
}

fn expect_shown(number: Int, season: [Played]) {
  var expected = List<Text>()
  for index, own in season {
    for event in own.events {
      expected.push(
        "{index + 1} {own.team} {own.game} {own.quarter} {clock_text(event)} {event.action.label()}"
      )
    }
  }

  expect run_command("show league {number}").stdout
      .lines()[1..]
      .map(line => line.words().list().join(" "))
    == expected
}

test "what's imported is what's shown" (seed: u32) with scenarios {
  var rng = random.new(seed)
  seasons = List.filled_by(rng.between(1, 3), _ => {
    samples.draw_played(edit rng, rng.between(1, 40), ["BOS", "bos", "7", "GS09"], Action.all)
  })

  with_machine(() => {
    import_league(seasons)
    for index, season in seasons { expect_shown(index + 1, season) }
  })
}

test "that's so with more teams than a block can have" with scenarios {
  season = List.filled_by(600, index => Played {
    team: "T{index % 300}",
    game: index / 7 + 1,
    quarter: 1,
    events: [Event { action: :pass, tick: index }],
  })

  with_machine(() => {
    import_league([season])
    expect_shown(1, season)

    // The first block ends after T255.
    for name in ["T0", "T159", "T199", "T255", "T256", "T299"] {
      expect run_command("find league pass --team {name}").stdout.contains("possessions: 2 of 2\n")
    }
  })
}

test "the help shows a step with choices" with scenarios {
  with_imported(scouted, () => {
    expect run_command("find --help").stdout.contains("drive/cut")
  })
}

test "an option that takes one value can't be given twice, even with the same one" with scenarios {
  with_imported(last_minute, () => {
    before = read_file_bytes("league")
    for (command, option, first, other) in [
      ("find league screen", "--team", "BOS", "NYK"),
      ("find league screen", "--within", "1s", "9s"),
      ("find league screen", "--top", "10", "2"),
      ("make league --games 1", "--seasons", "1", "2"),
      ("make new", "--games", "1", "2"),
      ("make league --games 1", "--seed", "4", "5"),
    ] {
      for again in ["{option} {other}", "{option} {first}", "{option}={other}"] {
        expect run_command("{command} {option} {first} {again}")
          == refusal(2, "{option} was given twice (see --help)")
      }
    }

    expect read_file_bytes("league") == before and read_file_bytes("new") is none
  })
}

test "--without can be repeated anywhere among the steps, and so can --all" with scenarios {
  with_imported(last_minute, () => {
    expected = printed("""
      season  possession  team  game  quarter    clock  seconds  points  stretch
           1           1   NYK     7        4   0:40.0      3.0       3  screen made-three
           1           4   BOS     7        4   0:04.0      4.0       2  screen (pass) made-two

      Matching possessions: 2 of 4
      Points they scored: 5
      Points per possession: 2.50, against 2.25 for all possessions
      """)
    for query in [
      "screen --without switch made-two/made-three --without foul --within 4s",
      "--without foul --without switch screen --without foul made-two/made-three",
      "screen made-two/made-three --all --without switch --without foul --all",
    ] {
      expect run_command("find league {query}") == expected
    }
  })
}
