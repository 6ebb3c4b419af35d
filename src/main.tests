// These tests run the real main on a simulated machine.
import server/scenarios {
  CommandResult, check_all_or_nothing, check_concurrent, read_file_bytes, run_command, write_file,
}

// Runs a test's commands on a machine where the file `league` has two seasons of one game.
fn with_league(scene: fn()) {
  scenarios.run(main, autostart: false, files: [("notes", "not a file of seasons\n")], () => {
    expect run_command("make league --seasons 2 --games 1")
      == CommandResult { stdout: "Saved 2 seasons of 1 game.\n" }
    scene()
  })
}

fn refusal(exit_code: u8, message: Str) -> CommandResult {
  CommandResult { exit_code, stderr: "plays: {message}\n" }
}

test "actions counts the events of all the seasons" with scenarios {
  events =
    [1, 2].flat_map(number => simulation.play_season(1, number, 1)).flat_map(events => copy events)
  with_league(() => {
    rows = run_command("actions league").stdout.lines().map(line => line.words().list().join(" "))
    expect rows == Action.all.map(action => {
      "{action.label()} {events.count(event => event.action == action).with_commas()}"
    })
  })
}

test "a file that's missing, foreign or damaged is refused" with scenarios {
  with_league(() => {
    expect run_command("actions x") == refusal(1, "\"x\": no such file or folder")
    expect run_command("actions notes")
      == refusal(1, "that isn't a file of seasons, which `plays make` writes")

    whole = read_file_bytes("league") else panic("it was saved")
    wrong_size = refusal(1, "the file is damaged: it's been cut short, or added to")
    for size in [8, 16, 20, 24, whole.size - 1] {
      write_file("damaged", whole[..size])
      expect run_command("actions damaged") == wrong_size
    }

    // These are in the number of seasons, and in the first season's size.
    for (at, byte) in [(8, 1), (8, 3), (15, 255), (22, 1), (23, 255)] {
      var changed = copy whole
      changed[at] = u8(byte)
      write_file("damaged", changed)
      expect run_command("actions damaged") == wrong_size
    }

    var flipped = copy whole
    flipped[whole.size - 100] ^= 1
    write_file("damaged", flipped)
    expect run_command("actions damaged") == refusal(1, "the file is damaged, in season 2")
  })
}

test "make refuses counts that are out of range" with scenarios {
  with_league(() => {
    for option in ["--seasons 0", "--games 0", "--games 1231"] {
      expect run_command("make other {option}").exit_code == 2
    }

    expect read_file_bytes("other") is none
  })
}

test "whatever fails, the file has the old seasons or the new ones" with scenarios {
  with_league(() => check_all_or_nothing("make league --games 1 --seed 2"))
}

test "two commands at once act as if one ran after the other" with scenarios {
  other = each("make league --games 1 --seed 3", "actions league")
  with_league(() => check_concurrent(other, "make league --games 1 --seed 2"))
}
