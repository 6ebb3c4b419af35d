// Puts what a search found into words.
import ./block { Block, Reader }
import ./game_clock { GameTime }
import ./landmarks
import ./matching
import ./possession_bits { Possession }
import ./search { Findings }
import ./team { Team }
import ./windows { next_slot }

// The heading of the cells that `add_place` writes.
pub fn place_heading(has_teams: Bool) -> Text {
  "possession  {if has_teams { "team  " } else { "" }}game  quarter    clock"
}

pub fn event_heading(has_teams: Bool) -> Text { "{place_heading(has_teams)}  action" }

// Returns a line for each of the possession's events.
pub fn describe_events(reader: Reader, possession: Possession) -> Text {
  own = reader.block.team_in(possession.number)
  var lines = "", event = possession.start
  while event < possession.end {
    add_place(edit lines, possession, own, reader.block.time_at(reader.tick_at(event)))
    lines.add(reader.action_at(event).label())
    lines.push('\n')
    event = next_slot(event)
  }

  lines
}

pub fn add_place(edit line: Text, possession: Possession, own: Team?, time: GameTime) {
  add_cell(edit line, "{possession.number + 1}", 10)
  if own is some(known) { add_cell(edit line, known.name(), team.width) }
  add_cell(edit line, "{time.game}", 4)
  add_cell(edit line, "{time.quarter}", 7)
  add_cell(edit line, time.scoreboard(), 7)
}

pub fn add_cell(edit line: Text, cell: Str, width: Int) {
  for _ in cell.size..width { line.push(' ') }
  line.add("{cell}  ")
}

// A number of possessions, and the points that they scored.
pub data Tally { possessions: Int = 0, points: Int = 0 }

pub fn Tally.add(edit self, other: Tally) {
  @possessions += other.possessions
  @points += other.points
}

pub fn Tally.of_findings(findings: Findings) -> Tally {
  Tally { possessions: findings.matches.size, points: findings.points }
}

// Counts all the block's possessions, or only one team's.
pub fn Tally.of_block(source: Block, only: Team?) -> Tally {
  claim result.possessions == matching.searched_count(source, only, source.possessions.count)
  claim result.points == matching.points_before(source, only, source.slot_count())

  if only is some(wanted) {
    proof matching.sheet_counts_searched(source, wanted, source.possessions.count)
    possessions = source.sheet?.count(wanted) else 0
    return Tally { possessions, points: landmarks.team_points(source, wanted) }
  }

  Tally { possessions: source.possessions.count, points: landmarks.all_points(source) }
}

pub fn summary(matched: Tally, searched: Tally, only: Team?) -> Text {
  out_of = searched.possessions.with_commas()
  if matched.possessions == 0 { return "Matching possessions: 0 of {out_of}" }

  all = if only is some(wanted) { "all {wanted.name()}" } else { "all" }
  """
    Matching possessions: {matched.possessions.with_commas()} of {out_of}
    Points they scored: {matched.points.with_commas()}
    Points per possession: {matched.average()}, against {searched.average()} for {all} possessions
    """
}

type Average = Decimal(2)

fn Tally.average(self) -> Text {
  average = Average.from_ratio(@points, @possessions, :half_up) else panic("there are possessions")
  average.text()
}
