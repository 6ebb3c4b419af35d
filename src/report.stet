// Puts what a search found into words.
import ./block { Reader }
import ./game_clock { GameTime }
import ./possession_bits { Possession }
import ./tally { Tally }
import ./team { Team }
import ./windows { next_slot }

// The heading of the cells that `add_place` writes.
pub fn place_heading(has_teams: Bool) -> Text {
  "possession  {if has_teams { "team  " } else { "" }}game  quarter    clock"
}

pub fn event_heading(has_teams: Bool) -> Text { "{place_heading(has_teams)}  action" }

// Returns a line for each of the possession's events.
pub fn describe_events(reader: Reader, possession: Possession) -> Text {
  own = reader.block.team_in(possession.number)
  var lines = "", event = possession.start
  while event < possession.end {
    add_place(edit lines, possession, own, reader.block.time_at(reader.tick_at(event)))
    lines.add(reader.action_at(event).label())
    lines.push('\n')
    event = next_slot(event)
  }

  lines
}

pub fn add_place(edit line: Text, possession: Possession, own: Team?, time: GameTime) {
  add_cell(edit line, "{possession.number + 1}", 10)
  if own is some(known) { add_cell(edit line, known.name(), team.width) }
  add_cell(edit line, "{time.game}", 4)
  add_cell(edit line, "{time.quarter}", 7)
  add_cell(edit line, time.scoreboard(), 7)
}

pub fn add_cell(edit line: Text, cell: Str, width: Int) {
  for _ in cell.size..width { line.push(' ') }
  line.add("{cell}  ")
}

pub fn summary(matched: Tally, searched: Tally, only: Team?) -> Text {
  out_of = searched.possessions.with_commas()
  if matched.possessions == 0 { return "Matching possessions: 0 of {out_of}" }

  all = if only is some(wanted) { "all {wanted.name()}" } else { "all" }
  """
    Matching possessions: {matched.possessions.with_commas()} of {out_of}
    Points they scored: {matched.points.with_commas()}
    Points per possession: {average(matched)}, against {average(searched)} for {all} possessions
    """
}

type Average = Decimal(2)

fn average(tally: Tally) -> Text {
  rounded = Average.from_ratio(tally.points, tally.possessions, :half_up)
    else panic("there are possessions")
  rounded.text()
}
