// Reads the events in an analyst's CSV, a line at a time, and holds each row to the rules.
import csv
import system
import ./action { Action }
import ./game_clock { GameTime }
import ./team { Team }

pub table Column | rule: LogLine {
  game           | "a number from 1 to 9999"
  quarter        | "a number from 1 to 14"
  clock          | "a time such as 7:04 or 7:04.5, from 12:00 (5:00 in overtime) down to 0:00"
  possession     | "some text"
  team           | "one to four ASCII letters or digits"
  action         | "an action's name, such as corner-pass"
}

const last_game = 9999
const last_quarter = 14

pub type Problem =
  | not_csv(csv.ErrorKind)
  | missing_column(Column)
  | repeated_column(Column)
  | wrong_field_count(found: Int, expected: Int)
  | bad_field(Column, Text)
  | game_goes_down
  | quarter_goes_down
  | clock_goes_up
  | team_changes

Problem is Shown {
  fn text(self) -> LogLine {
    match self {
      :not_csv(kind) => "{system.unquoted_line(kind.message().text())}"
      :missing_column(column) => "there's no {column.name} column"
      :repeated_column(column) => "there's more than one {column.name} column"
      :wrong_field_count(found, expected) =>
        "the row has the wrong number of fields: {found}, and not {expected}"
      :bad_field(column, field) =>
        "the {column.name} has to be {column.rule}, and not {quoted_line(field)}"
      :game_goes_down => "the game goes down"
      :quarter_goes_down => "the quarter goes down within a game"
      :clock_goes_up => "the clock goes up within a quarter"
      :team_changes => "the team changes within a possession"
    }
  }
}

pub data Play { time: GameTime, team: Team, action: Action, begins_possession: Bool }

// Where each column is, among a row's `size` fields.
type Header { size: Size, positions: List<Size> }

fn Header.of(names: [Text]) -> Header {
  positions: List<Size> = Column.all.map(column => {
    if names.count(name => name == column.name) > 1 { fail Problem.repeated_column(column) }
    names.find_where(name => name == column.name) else fail Problem.missing_column(column)
  })

  Header { size: names.size, positions }
}

fn Header.read<T>(self, row: [Text], column: Column, parse: fn(Str) -> T?) -> T {
  field = row[@positions[Int(column)]]
  parse(field) else fail Problem.bad_field(column, field)
}

fn number_up_to(most: Int, field: Str) -> Int? {
  number = try field.parse_digits(10)
  if 1 <= number <= most { number } else { none }
}

const actions_by_label = Map.of(Action.all, action => (action.label(), action))

// Returns the row's event, as if it began a possession, and its `possession` field.
fn Header.read_row(self, row: [Text]) -> (Play, Text) {
  if row.size != @size { fail Problem.wrong_field_count(row.size, @size) }

  game = @read(row, :game, field => number_up_to(last_game, field))
  quarter = @read(row, :quarter, field => number_up_to(last_quarter, field))
  ticks_left = @read(row, :clock, field => game_clock.read_scoreboard(field, quarter))
  label = @read(row, :possession, field => if field.is_empty() { none } else { copy field })
  play = Play {
    time: GameTime { game, quarter, ticks_left },
    team: @read(row, :team, field => Team.read(field)),
    action: @read(row, :action, field => actions_by_label.get(field)),
    begins_possession: true,
  }

  (play, label)
}

// Returns the next event, with whether it begins a possession. It fails if that can't come next.
fn follow(previous: Play, next: Play, is_same_label: Bool) -> Play {
  (before, now) = (previous.time, next.time)
  if now.game < before.game { fail Problem.game_goes_down }
  if now.game == before.game and now.quarter < before.quarter { fail Problem.quarter_goes_down }

  is_same_quarter = now.game == before.game and now.quarter == before.quarter
  if is_same_quarter and now.ticks_left > before.ticks_left { fail Problem.clock_goes_up }

  begins_possession = not (is_same_quarter and is_same_label)
  if not begins_possession and next.team != previous.team { fail Problem.team_changes }
  Play { ..next, begins_possession }
}

pub unique type Reader {
  rows: csv.LineReader,
  header: Header? = none,
  previous: (Play, Text)? = none,
}

pub fn Reader.new() -> Reader {
  Reader { rows: csv.line_reader_with(csv.Options { max_row_bytes: system.no_limit }) }
}

// Returns the number of the line on which the latest row begins.
pub fn Reader.row_line(self) -> Int { @rows.line }

// Returns an event if this line ends one's row.
pub fn Reader.add_line(edit self, line: [u8]) -> Play? {
  // A spreadsheet may not save in UTF-8. This escapes any other bytes, and keeps them distinct.
  outcome = if line.is_ascii() {
    @rows.add_line(line)
  } else {
    @rows.add_line(system.decode_file_name(line))
  }

  match outcome {
    :need_input => return none
    :invalid(kind) => fail Problem.not_csv(kind)
    :row => {}
  }

  // A spreadsheet saves a blank row as empty fields.
  if @rows.row.all(field => field.is_empty()) { return none }

  header = @header else {
    @header = Header.of(@rows.row)
    return none
  }

  (alone, label) = header.read_row(@rows.row)
  play = if @previous is some((previous, previous_label)) {
    follow(previous, alone, label == previous_label)
  } else {
    alone
  }

  @previous = (play, label)
  play
}

// Call this after the last line.
pub fn Reader.end(edit self) {
  if @rows.end() is :invalid(kind) { fail Problem.not_csv(kind) }
}
