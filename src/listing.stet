// Searches all the seasons of a file, on all cores, and prints the matches and their points.
import cores
import sorted
import ./archive { Archive, Job }
import ./block { Block }
import ./block_search
import ./match_table
import ./matching { Query }
import ./output
import ./search { Looseness, Match }
import ./totals { Totals }

pub data NoSuchTeam { name: Text }

// A team that's nowhere in the file has no matches either, so nothing has been printed.
fn check_team(query: Query, all: Totals) {
  if query.team is some(only) and all.searched.possessions == 0 {
    fail NoSuchTeam { name: only.name() }
  }
}

type Row { looseness: Looseness, line: List<u8> }

// The `top` tightest matches so far, among some that are no longer needed.
type Ranking {
  top: Size,
  rows: List<Row> = [],
  // A later match has to be tighter than this to be listed.
  to_beat: Looseness? = none,
  totals: Totals = Totals.new(),
}

// What a match has to beat, going by the seasons that have been added up. Those are all earlier
// than any that's yet to begin, which can then pass over most of its matches.
locked port Bar = LatestBar { get, set }

type LatestBar { to_beat: Looseness? = none }

fn LatestBar.get(self) -> Looseness? { @to_beat }

fn LatestBar.set(edit self, to_beat: Looseness?) { @to_beat = to_beat }

// Prints the `top` tightest matches. Of two that are equally tight, the earlier comes first.
pub fn print_tightest(seasons: Archive, query: Query, top: Size) {
  // Totals are only printed if every block that was read was sound.
  claim if fails { Totals.summary never called or output.print failed _ }
  claim if succeeds or Totals.summary called {
    Archive.read_part never failed and Archive.read_season never failed
  }

  var ranking = with Bar = LatestBar {} {
    cores.fold(
      seasons.season_numbers(),
      :in_order,
      Ranking { top },
      season => {
        var own = Ranking { top, to_beat: Bar.get() }
        seasons.read_season(season, next => own.search(next, season, query))
        own
      },
      (edit all, take more) => {
        all.totals.add(more.totals)
        all.rows.append(take more.rows)
        all.trim()
        Bar.set(all.to_beat)
      },
    )
  }

  check_team(query, ranking.totals)
  ranking.keep_tightest()
  if not ranking.rows.is_empty() {
    output.print(match_table.heading(seasons.has_teams()))
    output.write_with(add => for row in ranking.rows { add(row.line) })
    output.print("")
  }

  output.print(ranking.totals.summary(query.team))
}

fn Ranking.search(edit self, source: Block, season: Int, query: Query) {
  outcome = block_search.find(source, query, @to_beat)
  if outcome.reader is some(reader) {
    var lines = List<u8>()
    best = tightest(outcome.listed, @top)
    match_table.write(edit lines, reader, season, best, query.wanted)
    for index, line in lines.split_inclusive('\n') {
      @rows.push(Row { looseness: best[index].stretch.looseness(), line })
    }
  }

  @totals.add(Totals.of_block(season, source, query, outcome.tally))
  @trim()
}

// Sorting only when a quarter more rows have come keeps the time for each row small.
fn Ranking.trim(edit self) {
  if @rows.size - @top >= (if @to_beat is none { 0 } else { @top / 4 + 1 }) { @keep_tightest() }
}

fn tightest(matches: [Match], top: Size) -> List<Match> {
  sorted.smallest(matches, top, (a, b) => {
    (a.stretch.looseness(), a.stretch.first) < (b.stretch.looseness(), b.stretch.first)
  })
}

fn Ranking.keep_tightest(edit self) {
  @rows.sort_by(row => row.looseness)
  @rows.truncate(@top)

  // If no rows are wanted, no match is tight enough.
  if @rows.size == @top { @to_beat = @rows.last()?.looseness else (0, 0) }
}

type Page { lines: List<u8> = [], totals: Totals = Totals.new() }

// Prints every match in the order it was played. Each block is printed as soon as it's ready, so
// the whole list is never in memory. No row of a damaged season is printed.
pub fn print_all(seasons: Archive, query: Query) {
  // Totals are only printed if every block that was read was sound.
  claim if fails { Totals.summary never called or output.print failed _ }
  claim if succeeds or Totals.summary called {
    Archive.read_part never failed and Archive.read_season never failed
  }

  all = cores.fold(
    seasons.jobs(),
    :in_order,
    Totals.new(),
    job => run_job(seasons, job, query),
    (edit total, take page) => {
      if total.matched.possessions == 0 and not page.lines.is_empty() {
        output.print(match_table.heading(seasons.has_teams()))
      }

      output.write(page.lines)
      total.add(page.totals)
    },
  )

  check_team(query, all)
  if all.matched.possessions > 0 { output.print("") }
  output.print(all.summary(query.team))
}

fn run_job(seasons: Archive, job: Job, query: Query) -> Page {
  claim if succeeds {
    Archive.read_part never failed and Archive.read_season never failed
  }

  var page = Page {}, buffer = List<u8>()
  match job {
    :check(season) => seasons.read_season(season, _ => {})
    :read(part) => seasons.read_part(part, edit buffer, next => page.add(next, part.season, query))
  }

  page
}

fn Page.add(edit self, source: Block, season: Int, query: Query) {
  outcome = block_search.find(source, query, none)
  if outcome.reader is some(reader) {
    match_table.write(edit @lines, reader, season, outcome.listed, query.wanted)
  }

  @totals.add(Totals.of_block(season, source, query, outcome.tally))
}
