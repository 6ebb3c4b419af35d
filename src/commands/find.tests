// What `find` prints, and what it refuses, in cases that were worked out by hand.
import server/scenarios { run_command }
import ../action { Action }
import ../main { printed, refusal, with_drills, with_imported }
import ../sample_csvs { close_calls, scouted, two_seasons }

test "find lists the tightest stretches first, and adds up their points" with scenarios {
  with_drills(() => {
    expect run_command("find drills screen drive") == printed("""
      season  possession  game  quarter    clock  seconds  points  stretch
           1           4     2        2  12:00.0      0.5       3  screen drive
           2           2     1        1   7:04.5      0.5       0  screen (switch) (pass) drive
           1           1     1        1  12:00.0      2.0       3  screen (roll) drive

      Matching possessions: 3 of 6
      Points they scored: 6
      Points per possession: 2.00, against 1.00 for all possessions
      """)
  })
}

test "--all lists every match in the order it was played" with scenarios {
  with_drills(() => {
    expect run_command("find drills screen drive --all") == printed("""
      season  possession  game  quarter    clock  seconds  points  stretch
           1           1     1        1  12:00.0      2.0       3  screen (roll) drive
           1           4     2        2  12:00.0      0.5       3  screen drive
           2           2     1        1   7:04.5      0.5       0  screen (switch) (pass) drive

      Matching possessions: 3 of 6
      Points they scored: 6
      Points per possession: 2.00, against 1.00 for all possessions
      """)
    expect run_command("find drills switch --all") == run_command("find drills switch")
    expect run_command("find drills lob --all") == printed("Matching possessions: 0 of 6")
  })
}

test "the totals cover the matches that aren't listed" with scenarios {
  with_drills(() => {
    expect run_command("find drills screen drive --top 0") == printed("""
      Matching possessions: 3 of 6
      Points they scored: 6
      Points per possession: 2.00, against 1.00 for all possessions
      """)
  })
}

test "a limit between two ticks isn't exceeded" with scenarios {
  with_drills(() => {
    expect run_command("find drills screen drive corner-pass --within 3.099s")
      == printed("Matching possessions: 0 of 6")
    expect run_command("find drills screen drive corner-pass --within 3.1s").stdout
      .contains("1 of 6")
  })
}

test "find refuses a query that makes no sense" with scenarios {
  with_drills(() => {
    expect run_command("find drills screen drive --without drive")
      == refusal(2, "\"drive\" is both wanted and ruled out (see --help)")
    for query in [
      "",
      "dunk",
      "pass --without dunk",
      "pass --within 8",
      "pass --within=-1s",
      "pass --top=-1",
      "pass --top 1 --all",
    ] {
      outcome = run_command("find drills {query}")
      expect outcome.exit_code == 2 and outcome.stdout == ""
    }
  })
}

test "any step may have choices, in any order" with scenarios {
  with_imported(scouted, () => {
    expect run_command("find league screen drive/cut") == printed("""
      season  possession  team  game  quarter    clock  seconds  points  stretch
           1           6   NYK     1        1  10:30.0      2.0       2  screen drive
           1           2   NYK     1        1  11:40.0      2.0       3  screen (switch) cut
           1           3   BOS     1        1  11:20.0      3.0       0  screen cut
           1           1   BOS     1        1  11:52.0      3.0       2  screen (pass) drive

      Matching possessions: 4 of 7
      Points they scored: 7
      Points per possession: 1.75, against 1.43 for all possessions
      """)
    expect run_command("find league handoff/screen cut/drive made-two/made-three --all")
      == printed("""
        season  possession  team  game  quarter    clock  seconds  points  stretch
             1           1   BOS     1        1  11:52.0      5.0       2  screen (pass) drive made-two
             1           2   NYK     1        1  11:40.0      5.0       3  screen (switch) cut (corner-pass) made-three
             1           5   BOS     1        1  10:50.0      5.0       3  handoff drive made-three
             1           6   NYK     1        1  10:30.0      3.0       2  screen drive made-two

        Matching possessions: 4 of 7
        Points they scored: 10
        Points per possession: 2.50, against 1.43 for all possessions
        """)
    expect run_command("find league screen cut/lob/drive/cut")
      == run_command("find league screen drive/cut")
  })
}

test "choices work with the other options" with scenarios {
  with_imported(scouted, () => {
    expect run_command("find league screen/handoff drive/cut --within 2s --without switch")
      == printed("""
        season  possession  team  game  quarter    clock  seconds  points  stretch
             1           5   BOS     1        1  10:50.0      1.0       3  handoff drive
             1           6   NYK     1        1  10:30.0      2.0       2  screen drive

        Matching possessions: 2 of 7
        Points they scored: 5
        Points per possession: 2.50, against 1.43 for all possessions
        """)
    expect run_command(
      "find league screen/handoff made-two/missed-two/made-three/missed-three --team BOS --top 2"
    )
      == printed("""
        season  possession  team  game  quarter    clock  seconds  points  stretch
             1           3   BOS     1        1  11:20.0      4.0       0  screen (cut) missed-two
             1           5   BOS     1        1  10:50.0      5.0       3  handoff (drive) made-three

        Matching possessions: 3 of 4
        Points they scored: 5
        Points per possession: 1.67, against 1.25 for all BOS possessions
        """)
  })
}

test "steps with the same choices each need an event" with scenarios {
  with_imported(scouted, () => {
    expect run_command("find league drive/cut drive/cut") == printed("""
      season  possession  team  game  quarter    clock  seconds  points  stretch
           1           7   BOS     1        1  10:10.0      1.5       0  cut drive

      Matching possessions: 1 of 7
      Points they scored: 0
      Points per possession: 0.00, against 1.43 for all possessions
      """)
  })
}

test "a step with an unknown, empty or ruled-out choice is refused" with scenarios {
  with_imported(scouted, () => {
    known = Action.all.map(action => action.label()).join(", ")
    for (arguments, message) in [
      ("drive/dunk", "the action \"dunk\" has to be one of {known}"),
      ("dunk", "the action \"dunk\" has to be one of {known}"),
      ("'drive/ cut'", "the action \" cut\" has to be one of {known}"),
      ("drive/", "\"drive/\" has an empty choice"),
      ("/drive", "\"/drive\" has an empty choice"),
      ("drive//cut", "\"drive//cut\" has an empty choice"),
      ("''", "\"\" has an empty choice"),
      ("drive/cut --without cut", "\"cut\" is both wanted and ruled out"),
      ("drive --without cut/lob", "--without has to be one of {known}"),
    ] {
      expect run_command("find league screen {arguments}") == refusal(2, "{message} (see --help)")
    }
  })
}

test "a name may have underscores for its hyphens" with scenarios {
  with_imported(scouted, () => {
    expect run_command("find league corner_pass made_two/made_three").stdout.contains("1 of 7")
  })
}

test "--team searches only that team's possessions" with scenarios {
  with_imported(two_seasons, () => {
    expect run_command("find league screen drive --team BOS --top 2") == printed("""
      season  possession  team  game  quarter    clock  seconds  points  stretch
           2           1   BOS     3        2   6:58.0      1.0       3  screen drive
           1           2   BOS     7        4   0:04.0      2.0       2  screen (switch) drive

      Matching possessions: 3 of 4
      Points they scored: 8
      Points per possession: 2.67, against 2.00 for all BOS possessions
      """)
    expect run_command("find league screen drive --team BOS --within 3s --without switch --all")
      == printed("""
        season  possession  team  game  quarter    clock  seconds  points  stretch
             1           3   BOS     7        5   5:00.0      3.0       3  screen drive
             2           1   BOS     3        2   6:58.0      1.0       3  screen drive

        Matching possessions: 2 of 4
        Points they scored: 6
        Points per possession: 3.00, against 2.00 for all BOS possessions
        """)

    // This team is only in the first season.
    expect run_command("find league steal --team NYK") == printed("Matching possessions: 0 of 3")
  })
}

test "a team that's nowhere in the file is refused" with scenarios {
  with_imported(two_seasons, () => {
    expect run_command("make other --games 1").exit_code == 0
    for (file, name) in [
      ("league", "LAL"),
      ("league", "bos"),
      ("league", " GS"),
      ("league", "BOSTON"),
      ("league", ""),
      ("other", "BOS"),
    ] {
      for option in ["", "--all", "--top 0"] {
        expect run_command("find {file} screen --team '{name}' {option}")
          == refusal(2, "the file has no team \"{name}\" (see --help)")
      }
    }
  })
}

test "close calls are settled by the order of the events, and by the tenth" with scenarios {
  with_imported(close_calls, () => {
    expect run_command("find league screen drive/cut --without switch") == printed("""
      season  possession  team  game  quarter    clock  seconds  points  stretch
           1           1   BOS     7        2   8:54.0      1.0       3  screen cut
           1           3   BOS     7        2   8:15.0      2.9       1  screen cut
           1           2   NYK     7        2   8:40.0      3.0       2  screen drive

      Matching possessions: 3 of 8
      Points they scored: 6
      Points per possession: 2.00, against 1.13 for all possessions
      """)
    expect run_command("find league screen drive/cut --within 2.99s --top 0") == printed("""
      Matching possessions: 3 of 8
      Points they scored: 4
      Points per possession: 1.33, against 1.13 for all possessions
      """)
    expect run_command("find league corner_pass made_three --team NYK")
      == printed("Matching possessions: 0 of 4")
    expect run_command("find league screen drive/cut --without cut")
      == refusal(2, "\"cut\" is both wanted and ruled out (see --help)")
  })
}
