// Searches all the seasons of a file, on all cores, and prints the matches and their points.
import cores
import sorted
import ./archive { Archive }
import ./report { Tally }
import ./search { Match, Query }

type Row { looseness: (Int, Int), line: Text }

// What's been found in one season, or in several.
type Results { rows: List<Row> = [], matched: Tally = Tally {}, searched: Tally = Tally {} }

// Prints the `top` tightest matches. Of two that are equally tight, the earlier comes first.
pub fn print_tightest(seasons: Archive, query: Query, top: Size) {
  var results = cores.fold(
    seasons.season_numbers(),
    :in_order,
    Results {},
    number => search_season(seasons, number, query, matches => tightest(matches, top)),
    (edit total, take more) => {
      total.add(more)
      if total.rows.size / 2 > top { total.keep_tightest(top) }
    },
  )

  results.keep_tightest(top)
  if not results.rows.is_empty() {
    Console.print(report.match_heading)
    for row in results.rows { Console.print(row.line) }
    Console.print("")
  }

  Console.print(report.summary(results.matched, results.searched))
}

// Prints every match in the order it was played. Each season is printed as soon as it's ready, so
// the whole list is never in memory.
pub fn print_all(seasons: Archive, query: Query) {
  results = cores.fold(
    seasons.season_numbers(),
    :in_order,
    Results {},
    number => search_season(seasons, number, query, matches => copy matches),
    (edit total, take more) => {
      if total.matched.possessions == 0 and not more.rows.is_empty() {
        Console.print(report.match_heading)
      }

      for row in more.rows { Console.print(row.line) }
      total.add(Results { ..more, rows: [] })
    },
  )

  if results.matched.possessions > 0 { Console.print("") }
  Console.print(report.summary(results.matched, results.searched))
}

// `choose` picks the matches to list. The tallies cover all of them.
fn search_season(
  seasons: Archive,
  number: Int,
  query: Query,
  choose: fn([Match]) -> List<Match>,
) -> Results {
  season = seasons.read_season(number)
  findings = search.find(season, query)
  rows = choose(findings.matches).map(found => Row {
    looseness: found.stretch.looseness(),
    line: report.describe_match(season, number, found, query.wanted),
  })

  Results { rows, matched: Tally.of_findings(findings), searched: Tally.of_season(season) }
}

fn tightest(matches: [Match], top: Size) -> List<Match> {
  sorted.smallest(matches, top, (a, b) => {
    (a.stretch.looseness(), a.stretch.first) < (b.stretch.looseness(), b.stretch.first)
  })
}

fn Results.add(edit self, take more: Results) {
  @rows.append(take more.rows)
  @matched.add(more.matched)
  @searched.add(more.searched)
}

fn Results.keep_tightest(edit self, top: Size) {
  @rows.sort_by(row => row.looseness)
  @rows.truncate(top)
}
