// What `find` has to print, by the plain search of each possession. It calls none of the real code.
import ./matching { Query }
import ./plain_search { PlainMatch }
import ./samples { Event, Played }

// With no `top`, every match is listed.
pub data Request { query: Query, team: Text? = none, top: Int? }

// The lines that are printed, with one space between the table's cells.
pub data Listing { table: List<Text>, summary: List<Text> }

data Row { found: PlainMatch, line: Text }

pub fn of(seasons: [List<Played>], request: Request) -> Listing {
  var rows = List<Row>(), searched = List<Played>()
  for index, season in seasons {
    for possession, own in season {
      if request.team is some(name) and own.team != name { continue }
      searched.push(own)
      for found in plain_search.find([own.events], request.query) {
        line = "{index + 1} {possession + 1} {cells_of(own, found, request.query)}"
        rows.push(Row { found, line })
      }
    }
  }

  summary = summary_of(rows.map(row => row.found), searched, request.team)
  if request.top is some(count) {
    rows.sort_by(row => (row.found.ticks, row.found.last - row.found.first))
    rows.truncate(count)
  }

  if rows.is_empty() { return Listing { table: [], summary } }
  team = if searched[0].team.is_empty() { "" } else { "team " }
  var table: List<Text> = ["season possession {team}game quarter clock seconds points stretch"]
  for row in rows { table.push(row.line) }
  table.push("")
  Listing { table, summary }
}

// Returns a row's cells after the possession's number.
fn cells_of(own: Played, found: PlainMatch, query: Query) -> Text {
  stretch = own.events[found.first..found.last + 1]
  var cells = if own.team.is_empty() { "" } else { "{own.team} " }
  cells.add("{own.game} {own.quarter} {samples.clock_text(stretch[0])}")
  cells.add(" {found.ticks / 10}.{found.ticks % 10} {found.points}")

  var seen = 0
  for event in stretch {
    is_wanted = query.wanted[seen].has(event.action)
    cells.add(if is_wanted { " {event.action.label()}" } else { " ({event.action.label()})" })
    seen += Int(is_wanted)
  }

  cells
}

fn summary_of(matches: [PlainMatch], searched: [Played], team: Text?) -> List<Text> {
  count = "Matching possessions: {matches.size} of {searched.size}"
  if matches.is_empty() { return [count] }

  points = matches.sum(found => found.points)
  usual = average(searched.sum(own => samples.points_of(own.events)), searched.size)
  whose = if team is some(name) { "all {name}" } else { "all" }
  [
    count,
    "Points they scored: {points}",
    "Points per possession: {average(points, matches.size)}, against {usual} for {whose} possessions",
  ]
}

fn average(points: Int, possessions: Int) -> Text {
  hundredths = (200 * points + possessions) / (2 * possessions)
  "{hundredths / 100}.{(hundredths % 100).zero_pad(2)}"
}
