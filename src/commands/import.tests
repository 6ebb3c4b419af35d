// What's imported is what the other commands give back.
import random
import server/scenarios { run_command, write_file }
import ../action { Action }
import ../main { import_league, printed, with_imported, with_machine }
import ../plain_archive { file_of }
import ../sample_csvs { two_seasons }
import ../samples { Event, Played, clock_text }

test "what's imported can be shown, searched and counted" with scenarios {
  with_imported(two_seasons, () => {
    expect run_command("show league 1") == printed("""
      possession  team  game  quarter    clock  action
               1   NYK     7        4   0:21.0  inbound
               1   NYK     7        4   0:15.5  screen
               1   NYK     7        4   0:15.0  drive
               1   NYK     7        4   0:12.0  made-two
               2   BOS     7        4   0:12.0  inbound
               2   BOS     7        4   0:04.0  screen
               2   BOS     7        4   0:03.5  switch
               2   BOS     7        4   0:02.0  drive
               2   BOS     7        4   0:00.0  made-two
               3   BOS     7        5   5:00.0  screen
               3   BOS     7        5   4:57.0  drive
               3   BOS     7        5   4:56.0  corner-pass
               3   BOS     7        5   4:55.1  made-three
               4   NYK     7        5   0:00.0  screen
               5   NYK  1230        1  12:00.0  drive
               5   NYK  1230        1  11:58.0  turnover
               6    GS  1230        1  11:58.0  steal
               6    GS  1230        1  11:55.0  made-two
      """)
    expect run_command("find league screen made-two --within 4s") == printed("""
      season  possession  team  game  quarter    clock  seconds  points  stretch
           1           1   NYK     7        4   0:15.5      3.5       2  screen (drive) made-two
           2           1   BOS     3        2   6:58.0      4.0       3  screen (drive) made-two
           1           2   BOS     7        4   0:04.0      4.0       2  screen (switch) (drive) made-two

      Matching possessions: 3 of 9
      Points they scored: 7
      Points per possession: 2.33, against 1.33 for all possessions
      """)
    expect run_command("actions league").stdout.contains("screen                         7\n")
  })
}

test "an imported file's rows have a team, and their own game, quarter and clock" with scenarios {
  events =
    samples.season_of("screen@7160 drive@7200 | screen@4200 roll@4201 drive@4255 made_two@4260")
  season = [
    Played { team: "GS", game: 7, quarter: 4, events: events[0] },
    Played { team: "la76", game: 9999, quarter: 14, events: events[1] },
  ]

  file = file_of([samples.imported_blocks_of(season, each(1, 2))], version: 4)
  with_machine(() => {
    write_file("league", file)
    expect run_command("show league 1 1") == printed("""
      possession  team  game  quarter    clock  action
               1    GS     7        4   0:04.0  screen
               1    GS     7        4   0:00.0  drive
      """)
    expect run_command("find league screen drive") == printed("""
      season  possession  team  game  quarter    clock  seconds  points  stretch
           1           1    GS     7        4   0:04.0      4.0       0  screen drive
           1           2  la76  9999       14   5:00.0      5.5       2  screen (roll) drive

      Matching possessions: 2 of 2
      Points they scored: 2
      Points per possession: 1.00, against 1.00 for all possessions
      """)
    expect run_command("find league screen drive --all") == run_command("find league screen drive")
  })
}

test "import counts in the singular, and in thousands" with scenarios {
  heading = "game,quarter,clock,possession,team,action\n"
  with_machine(() => {
    write_file("one", "{heading}1,1,0:00,a,A,pass")
    expect run_command("import league one")
      == printed("Saved 1 season, with 1 possession and 1 event.")
    write_file("many", "{heading}{"1,1,0:00,a,A,pass\n1,1,0:00,b,A,pass\n".repeat(500)}")
    expect run_command("import league many one")
      == printed("Saved 2 seasons, with 1,001 possessions and 1,001 events.")
  })
}

fn expect_shown(number: Int, season: [Played]) {
  var expected = List<Text>()
  for index, own in season {
    for event in own.events {
      expected.push(
        "{index + 1} {own.team} {own.game} {own.quarter} {clock_text(event)} {event.action.label()}"
      )
    }
  }

  expect run_command("show league {number}").stdout
      .lines()[1..]
      .map(line => line.words().list().join(" "))
    == expected
}

test "what's imported is what's shown" (seed: u32) with scenarios {
  var rng = random.new(seed)
  seasons = List.filled_by(rng.between(1, 3), _ => {
    samples.draw_played(edit rng, rng.between(1, 40), ["BOS", "bos", "7", "GS09"], Action.all)
  })

  with_machine(() => {
    import_league(seasons)
    for index, season in seasons { expect_shown(index + 1, season) }
  })
}

test "that's so with more teams than a block can have" with scenarios {
  season = List.filled_by(600, index => Played {
    team: "T{index % 300}",
    game: index / 7 + 1,
    quarter: 1,
    events: [Event { action: :pass, tick: index }],
  })

  with_machine(() => {
    import_league([season])
    expect_shown(1, season)

    // The first block ends after T255.
    for name in ["T0", "T159", "T199", "T255", "T256", "T299"] {
      expect run_command("find league pass --team {name}").stdout.contains("possessions: 2 of 2\n")
    }
  })
}
