// What `show` and `actions` print.
import server/scenarios { run_command }
import ../action { Action }
import ../main { printed, refusal, with_drills, with_imported, with_league }
import ../plain_simulation
import ../sample_csvs { close_calls }

test "show lists a possession's events, or a season's" with scenarios {
  with_drills(() => {
    expect run_command("show drills 1 3") == printed("""
      possession  game  quarter    clock  action
               3     1        1  11:49.9  drive
               3     1        1  11:49.8  corner-pass
               3     1        1  11:49.0  missed-three
      """)
    expect run_command("show drills 2") == printed("""
      possession  game  quarter    clock  action
               1     1        1  12:00.0  inbound
               2     1        1   7:04.5  screen
               2     1        1   7:04.3  switch
               2     1        1   7:04.2  pass
               2     1        1   7:04.0  drive
               2     1        1   7:03.0  turnover
      """)
  })
}

test "show refuses a season or a possession that isn't there" with scenarios {
  with_drills(() => {
    expect run_command("show drills {each(0, 3)}")
      == refusal(2, "the file's seasons are numbered 1 to 2 (see --help)")
    expect run_command("show drills 1 {each(0, 5)}")
      == refusal(2, "that season's possessions are numbered 1 to 4 (see --help)")
  })
}

test "actions counts the events of all the seasons" with scenarios {
  events = [1, 2]
    .flat_map(number => plain_simulation.play_season(1, number, 1))
    .flat_map(events => copy events)
  with_league(() => {
    rows = run_command("actions league").stdout.lines().map(line => line.words().list().join(" "))
    expect rows == Action.all.map(action => {
      "{action.label()} {events.count(event => event.action == action).with_commas()}"
    })
  })
}

test "show and actions give an imported file's events" with scenarios {
  with_imported(close_calls, () => {
    expect run_command("show league 1 4") == printed("""
      possession  team  game  quarter    clock  action
               4   NYK     7        2   8:11.0  steal
               4   NYK     7        2   8:08.0  made-three
      """)
    expect run_command("show league 1 9")
      == refusal(2, "that season's possessions are numbered 1 to 8 (see --help)")
    expect run_command("actions league") == printed("""
      inbound                        0
      defensive-rebound              1
      steal                          1
      offensive-rebound              1
      dribble                        0
      pass                           0
      handoff                        0
      corner-pass                    1
      entry-pass                     0
      lob                            0
      screen                         6
      roll                           0
      pop                            0
      switch                         3
      cut                            2
      drive                          4
      post-up                        0
      isolation                      0
      double-team                    0
      pump-fake                      0
      foul                           1
      timeout                        0
      turnover                       2
      missed-free-throw              1
      missed-two                     2
      missed-three                   0
      made-free-throw                1
      made-two                       1
      made-three                     2
      """)
  })
}
