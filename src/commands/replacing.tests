// Which FILEs `make` and `import` replace, and what FILE has if they fail or overlap.
import server/scenarios {
  CommandResult, check_all_or_nothing, check_concurrent, read_file_bytes, run_command, write_file,
}
import ../main { v1_league, printed, refusal, v2_league, with_imported, with_league, with_machine }
import ../sample_csvs { last_minute, two_seasons }

fn not_replaced(name: Str) -> CommandResult {
  refusal(1, "{name} isn't a file of seasons, so it won't be replaced")
}

test "make replaces imported seasons, but not a CSV or an empty file" with scenarios {
  with_imported(last_minute, () => {
    write_file("empty", "")
    for name in ["games.csv", "empty"] {
      before = read_file_bytes("./{name}")
      expect run_command("make {name} --games 1") == not_replaced(name)
      expect read_file_bytes("./{name}") == before
    }

    expect run_command("make league --games 1") == printed("Saved 1 season of 1 game.")
    expect run_command("make new --games 1").exit_code == 0
    expect read_file_bytes("league") == read_file_bytes("new")
  })
}

test "a CSV that begins with a format's name isn't replaced, and can be imported" with scenarios {
  csv = """
    plays v2 notes,game,quarter,clock,possession,team,action
    high,1,1,11:50,1,BOS,screen
    ,1,1,11:47,1,BOS,made-two

    """
  with_machine(() => {
    write_file("a.csv", csv)
    write_file("b.csv", "game,quarter,clock,possession,team,action\n2,1,11:40,1,NYK,drive\n")
    expect run_command("import a.csv b.csv") == not_replaced("a.csv")
    expect read_file_bytes("a.csv") == csv.bytes
    expect run_command("import league a.csv b.csv")
      == printed("Saved 2 seasons, with 2 possessions and 3 events.")
  })
}

// Both commands have to treat a FILE with these contents in the same way.
fn expect_replaced(contents: [u8], is_replaced: Bool) {
  for command in ["make FILE --games 1", "import FILE games.csv"] {
    write_file("FILE", contents)
    outcome = run_command(command)
    if is_replaced {
      expect outcome.exit_code == 0 and run_command("actions FILE").exit_code == 0
    } else {
      expect outcome == not_replaced("FILE")
      expect read_file_bytes("FILE") == contents
    }
  }
}

test "no text is replaced, however it begins" (rest: Text) with scenarios {
  with_imported(
    last_minute,
    () => for start in ["", "plays v", "plays v1", "plays v2", "plays v3", "plays v4"] {
      expect_replaced(start + rest.replace("\0", " "), false)
    },
  )
}

test "FILE is replaced just if it has a format's name, and a zero in the next eight bytes"
    with scenarios {
  version = each(0..=5)
  with_imported(
    last_minute,
    () => for size in 0..=10 {
      // The last of these has no zero.
      for zero_at in 0..=size {
        rest = List.filled_by(size, at => u8(if at == zero_at { 0 } else { 255 }))
        has_zero = zero_at < min(size, 8)
        expect_replaced(concat(["plays v{version}", rest]), 1 <= version <= 4 and has_zero)
      }
    },
  )
}

test "a file of seasons in any format is replaced" with scenarios {
  with_imported(last_minute, () => {
    expect run_command("make made --games 1").exit_code == 0
    for file in [v1_league, v2_league] { expect_replaced(file, true) }
    for name in ["made", "league"] {
      expect_replaced(read_file_bytes("./{name}") else panic("it was saved"), true)
    }
  })
}

test "import replaces a file of seasons in any format, even a damaged one" with scenarios {
  with_imported(two_seasons, () => {
    write_file("other", "plays v{each(1..5)}\0")
    expect run_command("import other a.csv b.csv").exit_code == 0
    expect read_file_bytes("other") == read_file_bytes("league")
  })
}

const bad_csv = """
  game,quarter,clock,possession,team,action
  1,1,11:50,1,LAL,screen
  1,1,11:48,1,LAL,turnover
  1,1,11:48.1,2,BOS,steal
  """

test "an import that's refused leaves FILE as it was" with scenarios {
  with_imported(two_seasons, () => {
    write_file("bad.csv", "{bad_csv}\n")
    write_file("empty", "")
    write_file("bare.csv", "game,quarter,clock,possession,team,action\r\n\r\n")
    write_file("blank.csv", "game,quarter,clock,possession,team,action\n,,,,,\n")
    names = ["league", "a.csv", "empty", "new"]
    before = names.map(name => read_file_bytes("./{name}"))
    for (arguments, message) in [
      ("league b.csv bad.csv", "bad.csv:4: the clock goes up within a quarter"),
      ("new bad.csv missing", "bad.csv:4: the clock goes up within a quarter"),
      ("league b.csv missing", "\"missing\": no such file or folder"),
      ("league b.csv empty a.csv", "empty has no events"),
      ("league bare.csv", "bare.csv has no events"),
      ("league blank.csv", "blank.csv has no events"),
      ("a.csv b.csv", "a.csv isn't a file of seasons, so it won't be replaced"),
      ("a.csv a.csv", "a.csv isn't a file of seasons, so it won't be replaced"),
      ("empty a.csv", "empty isn't a file of seasons, so it won't be replaced"),
    ] {
      expect run_command("import {arguments}") == refusal(1, message)
    }

    expect run_command("import a.csv").exit_code == 2
    expect run_command("import league league").exit_code == 1
    expect names.map(name => read_file_bytes("./{name}")) == before
  })
}

test "whatever fails, the file has the old seasons or the new ones" with scenarios {
  with_league(() => check_all_or_nothing("make league --games 1 --seed 2"))
}

test "whatever fails in an import, the file has the old seasons or the new ones" with scenarios {
  with_imported(two_seasons, () => check_all_or_nothing("import league b.csv a.csv"))
}

test "two commands at once act as if one ran after the other" with scenarios {
  other = each("make league --games 1 --seed 3", "actions league")
  with_league(() => check_concurrent(other, "make league --games 1 --seed 2"))
}

test "an import and another command act as if one ran after the other" with scenarios {
  other = each("import league a.csv", "make league --games 1", "find league screen --all")
  with_imported(two_seasons, () => check_concurrent(other, "import league b.csv"))
}
