const heading = "game,quarter,clock,possession,team,action\n"

// Returns a line for each event, which begins with + if it begins a possession. If a row is
// refused, it returns just its line's number and the problem.
fn read_all(bytes: [u8]) -> List<Text> {
  var reader = Reader.new(), lines = List<Text>()
  {
    for line in bytes.split_inclusive('\n') {
      play = reader.add_line(line) else continue
      (time, mark) = (play.time, if play.begins_possession { "+" } else { "" })
      lines.push(
        "{mark}{time.game} {time.quarter} {time.scoreboard()} {play.team.name()} {play.action.label()}"
      )
    }

    reader.end()
  } catch problem {
    return ["{reader.row_line()}: {problem}"]
  }

  lines
}

test "a CSV can be as a spreadsheet saves it" {
  text = concat([
    each("\u{feff}", "\u{feff}\r\n\n", ""),
    "\"action\",team,note,clock,,quarter,note,game,possession,\r\n\r\n",
    "screen,BOS,\"high, \"\"left\"\"\r\n\r\nside\",07:04,,2,,3,é,\r\n\n",
    "\"corner-pass\",\"BOS\",Don",
    [0xe8],
    "i,\"7:03.5\",,\"2\",,\"3\",\"é\",",
    each("", "\n", "\r\n\r\n"),
  ])

  expect read_all(text) == ["+3 2 7:04.0 BOS screen", "3 2 7:03.5 BOS corner-pass"]
}

test "a row of empty fields is skipped wherever it is, and still counts as a line" {
  blank = each(",,,,,", ",", ",,,,,,,,,", "\"\"", "\"\",,\"\"") + each("\n", "\r\n")
  text = "\u{feff}{blank}{heading}{blank}1,1,1:00,a,A,pass\n{blank}1,1,0:59,a,A,cut\n{blank}"
  expect read_all("{text}{blank.trim()}") == ["+1 1 1:00.0 A pass", "1 1 0:59.0 A cut"]
  expect read_all("{text}1,1,1:00,a,A,cut") == ["8: the clock goes up within a quarter"]
}

test "a row can be long" {
  expect read_all("{heading}1,1,1:00,{"x".repeat(1_100_000)},A,pass") == ["+1 1 1:00.0 A pass"]
}

test "every action's name is read" {
  action = each(Action.all)
  expect read_all("{heading}1,1,1:00,a,A,{action.label()}") == ["+1 1 1:00.0 A {action.label()}"]
}

test "a possession begins wherever its field, the game or the quarter differs" {
  rows = """
    1,1,12:00,a,A,pass
    1,1,12:00,a,A,cut
    1,1,12:00,A,A,pass
    1,1,0:00,a,B,pass
    1,14,5:00,a,A,pass
    007,14,5:00,a,B,pass
    7,14,0:00.0,a,B,pass
    9999,1,12:00.0,a,B,pass
    """
  expect read_all("{heading}{rows}") == [
    "+1 1 12:00.0 A pass",
    "1 1 12:00.0 A cut",
    "+1 1 12:00.0 A pass",
    "+1 1 0:00.0 B pass",
    "+1 14 5:00.0 A pass",
    "+7 14 5:00.0 B pass",
    "7 14 0:00.0 B pass",
    "+9999 1 12:00.0 B pass",
  ]
}

test "fields that aren't UTF-8 are told apart" {
  rows = [u8(0xe8), 0xe8, 0xe9].map(byte => concat(["1,1,1:00,", [byte], ",A,pass\n"]))
  expect read_all(concat([heading, rows[0], rows[1], rows[2]])).map(line => line.starts_with("+"))
    == [true, false, true]
}

test "the first row has to name each column once" {
  for column in Column.all {
    expect read_all("\n{heading.replace(column.name, " {column.name}")}")
      == ["2: there's no {column.name} column"]
    expect read_all("{column.name},{heading}") == ["1: there's more than one {column.name} column"]
  }
}

test "a field that breaks its rule is refused" {
  bad: List<(Column, List<Text>)> = [
    (:game, ["", "0", "10000", "+1", "-1", "1.0", " 1", "99999999999999999999"]),
    (:quarter, ["", "0", "15", "OT"]),
    (:clock, ["", "5:00.1", "12:00", "1:60"]),
    (:possession, [""]),
    (:team, ["", "CELTS", "L.A", " GS", "é"]),
    (:action, ["", "dunk", "Pass", "pass ", "corner_pass"]),
  ]

  for (column, fields) in bad {
    for field in fields {
      var row: List<Text> = ["1", "5", "1:00", "a", "A", "pass"]
      row[Int(column)] = field
      expect read_all("{heading}{row.join(",")}")
        == ["2: the {column.name} has to be {column.rule.unquoted()}, and not \"{field}\""]
    }
  }
}

test "a row that's out of order or out of shape is refused, at the line where it begins" {
  (row, problem) = each(
    ("4,4,0:00,c,A,pass", "the game goes down"),
    ("5,1,0:00,c,A,pass", "the quarter goes down within a game"),
    ("5,2,7:00.1,\"c\n\nd\",A,pass", "the clock goes up within a quarter"),
    ("5,2,7:00,\"a\nb\",a,pass", "the team changes within a possession"),
    ("5,2,7:00,c,A", "the row has the wrong number of fields: 5, and not 6"),
    ("5,2,7:00,\"c\nd\",A,pass,", "the row has the wrong number of fields: 7, and not 6"),
    (" ", "the row has the wrong number of fields: 1, and not 6"),
    (",,,,, ", "the game has to be a number from 1 to 9999, and not \"\""),
    (",,,,,,x", "the row has the wrong number of fields: 7, and not 6"),
    ("5,2,7:00,\"c,A,pass", "a quote isn't closed"),
  )

  expect read_all("{heading}5,2,7:00,\"a\nb\",A,pass\n\n{row}\nnonsense\n") == ["5: {problem}"]
}

test "so is one with a quote or a CR that's out of place" {
  field = each("c\"d", "\"c\nd\"e", "c\rd")
  expect read_all("{heading}\n1,1,7:00,{field},A,pass\n1,1,7:00,\"e\",A,pass\n")[0]
    .starts_with("3: ")
}

test "no line makes it panic" (bytes: List<u8>) { _ = read_all(concat([heading, bytes])) }
