// Searches all the seasons of a file, on all cores, and prints the matches and their points.
import cores
import ./archive { Archive }
import ./report { Tally }
import ./search { Query }

type Row { looseness: (Int, Int), line: Text }

// What's been found in one season, or in several.
type Results { rows: List<Row> = [], matched: Tally = Tally {}, searched: Tally = Tally {} }

// Prints the `top` tightest matches. Of two that are equally tight, the earlier comes first.
pub fn print_tightest(seasons: Archive, query: Query, top: Int) {
  var results = cores.fold(
    seasons.season_numbers(),
    :in_order,
    Results {},
    number => search_season(seasons, number, query, top),
    (edit total, take more) => {
      total.add(more)
      if total.rows.size / 2 > top { total.keep_tightest(top) }
    },
  )

  results.keep_tightest(top)
  if not results.rows.is_empty() {
    Console.print(report.heading)
    for row in results.rows { Console.print(row.line) }
    Console.print("")
  }

  Console.print(report.summary(results.matched, results.searched))
}

fn search_season(seasons: Archive, number: Int, query: Query, top: Int) -> Results {
  season = seasons.read_season(number)
  findings = search.find(season, query)
  listed = findings.matches.sorted_by(found => found.stretch.looseness())
  rows = listed.first_items(top).map(found => Row {
    looseness: found.stretch.looseness(),
    line: report.describe(season, number, found, query.wanted),
  })

  Results { rows, matched: Tally.of_findings(findings), searched: Tally.of_season(season) }
}

fn Results.add(edit self, take more: Results) {
  @rows.append(take more.rows)
  @matched.add(more.matched)
  @searched.add(more.searched)
}

fn Results.keep_tightest(edit self, top: Int) {
  @rows.sort_by(row => row.looseness)
  @rows.truncate(top)
}
