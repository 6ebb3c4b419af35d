// What `make` saves.
import server/scenarios { read_file_bytes, run_command, write_file }
import ../main { v1_league, v2_league, with_league }
import ../plain_simulation

test "a season is the same however many others are made with it" with scenarios {
  with_league(() => {
    expect run_command("make other --seasons 130 --games 1").exit_code == 0
    expect run_command("show other 2") == run_command("show league 2")
    for number in [9, 33, 128, 129, 130] {
      lines = run_command("show other {number}").stdout.lines().map(line => copy line)
      expect lines[1..].map(line => line.words().list()[4]).join(" ")
        == plain_simulation.play_season(1, number, 1)
          .flat_map(events => events.map(event => event.action.label()))
          .join(" ")
    }
  })
}

test "a file that the old program made has the same events as a new one" with scenarios {
  with_league(() => {
    write_file("v1", v1_league)
    write_file("v2", v2_league)
    for command in ["show FILE 1", "show FILE 2", "actions FILE", "find FILE pass drive --all"] {
      expected = run_command(command.replace("FILE", "league"))
      for name in ["v1", "v2"] {
        expect run_command(command.replace("FILE", name)) == expected
      }
    }
  })
}

test "make refuses counts that are out of range" with scenarios {
  with_league(() => {
    for option in ["--seasons 0", "--games 0", "--games 1231"] {
      expect run_command("make other {option}").exit_code == 2
    }

    expect read_file_bytes("other") is none
  })
}
