// Searches all the seasons of a file, on all cores, and prints the matches and their points.
import cores
import sorted
import ./archive { Archive, Part }
import ./block { Block }
import ./block_search
import ./match_table
import ./report { Tally }
import ./search { Match, Query }

// The possessions that matched, and all that were searched.
type Totals { matched: Tally = Tally {}, searched: Tally = Tally {} }

fn Totals.add(edit self, more: Totals) {
  @matched.add(more.matched)
  @searched.add(more.searched)
}

type Row { looseness: (Int, Int), line: List<u8> }

// The `top` tightest matches so far, among some that are no longer needed.
type Ranking {
  top: Size,
  rows: List<Row> = [],
  // Once there are `top` rows, a later match has to be tighter than this to be listed.
  to_beat: (Int, Int)? = none,
  totals: Totals = Totals {},
}

// Prints the `top` tightest matches. Of two that are equally tight, the earlier comes first.
pub fn print_tightest(seasons: Archive, query: Query, top: Size) {
  // Each core gets one run of seasons, since after its first few matches it can pass over most.
  numbers = seasons.season_numbers()
  runs = numbers.chunks(max(numbers.size.ceil_div(cores.count()), 1)).list()
  rankings = cores.map(runs, run => {
    var ranking = Ranking { top }
    for season in run {
      seasons.read_season(season, next => ranking.search(next, season, query))
    }

    ranking
  })

  var ranking = Ranking { top }
  for more in take rankings {
    ranking.totals.add(more.totals)
    ranking.rows.append(take more.rows)
  }

  ranking.keep_tightest()
  if not ranking.rows.is_empty() {
    Console.print(match_table.heading)
    for row in ranking.rows { Stdout.write(row.line) }
    Console.print("")
  }

  Console.print(report.summary(ranking.totals.matched, ranking.totals.searched))
}

fn Ranking.search(edit self, source: Block, season: Int, query: Query) {
  matched = block_search.find(source, query, @to_beat, (reader, matches) => {
    for found in tightest(matches, @top) {
      var line = List<u8>()
      match_table.write(edit line, reader, season, [found], query.wanted)
      @rows.push(Row { looseness: found.stretch.looseness(), line: copy line })
    }
  })

  @totals.add(Totals { matched, searched: Tally.of_block(source) })
  if @rows.size / 2 >= @top or (@to_beat is none and @rows.size >= @top) { @keep_tightest() }
}

fn tightest(matches: [Match], top: Size) -> List<Match> {
  sorted.smallest(matches, top, (a, b) => {
    (a.stretch.looseness(), a.stretch.first) < (b.stretch.looseness(), b.stretch.first)
  })
}

fn Ranking.keep_tightest(edit self) {
  @rows.sort_by(row => row.looseness)
  @rows.truncate(@top)

  // If no rows are wanted, no match is tight enough.
  if @rows.size == @top { @to_beat = @rows.last()?.looseness else (0, 0) }
}

// A season is checked before any of its parts is listed, so that none of a damaged one is printed.
// One in the old format is a single part, which is checked as it's read.
type Job = check(season: Int) | list(Part)

type Page { lines: List<u8> = [], totals: Totals = Totals {} }

// Prints every match in the order it was played. Each block is printed as soon as it's ready, so
// the whole list is never in memory.
pub fn print_all(seasons: Archive, query: Query) {
  var jobs = List<Job>()
  for season in seasons.season_numbers() {
    if not seasons.is_old { jobs.push(:check(season)) }
    for part in seasons.parts(season) { jobs.push(:list(part)) }
  }

  totals = cores.fold(
    jobs,
    :in_order,
    Totals {},
    job => run_job(seasons, job, query),
    (edit total, take page) => {
      if total.matched.possessions == 0 and not page.lines.is_empty() {
        Console.print(match_table.heading)
      }

      Stdout.write(page.lines)
      total.add(page.totals)
    },
  )

  if totals.matched.possessions > 0 { Console.print("") }
  Console.print(report.summary(totals.matched, totals.searched))
}

fn run_job(seasons: Archive, job: Job, query: Query) -> Page {
  var page = Page {}, buffer = List<u8>()
  match job {
    :check(season) => seasons.read_season(season, _ => {})
    :list(part) => seasons.read_part(part, edit buffer, next => page.add(next, part.season, query))
  }

  page
}

fn Page.add(edit self, source: Block, season: Int, query: Query) {
  matched = block_search.find(source, query, none, (reader, matches) => {
    match_table.write(edit @lines, reader, season, matches, query.wanted)
  })

  @totals.add(Totals { matched, searched: Tally.of_block(source) })
}
