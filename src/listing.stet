// Searches all the seasons of a file, on all cores, and prints the matches and their points.
import cores
import sorted
import ./archive { Archive, Job }
import ./block { Block }
import ./block_search { Outcome }
import ./match_table
import ./matching { Query }
import ./output
import ./search { Looseness, Match }
import ./totals { Totals }

pub data NoSuchTeam { name: Text }

spec fn no_read_failed() -> Bool {
  Archive.read_part never failed and Archive.read_season never failed
}

// Prints the `top` tightest matches, or with no `top` every match, and then the totals.
pub fn print(seasons: Archive, query: Query, top: Size?) {
  // Totals are only printed if every block that was read was sound.
  claim if fails { Totals.summary never called or output.print failed _ }
  claim if succeeds or Totals.summary called { no_read_failed() }

  all = if top is some(count) {
    print_tightest(seasons, query, count)
  } else {
    print_all(seasons, query)
  }

  // A team that's nowhere in the file has no matches either, so nothing has been printed.
  if query.team is some(only) and all.searched.possessions == 0 {
    fail NoSuchTeam { name: only.name() }
  }

  has_rows = all.matched.possessions > 0 and top != 0
  if has_rows { output.print("") }
  output.print(all.summary(query.team))
}

// Some blocks' rows of the table, and the totals of all their matches.
type Page { lines: List<u8> = [], totals: Totals = Totals.new() }

// Searches a block, and adds a line for each match that's tighter than `to_beat`, or for just the
// `top` tightest of those. Returns the matches that it added lines for.
fn Page.add(
  edit self,
  source: Block,
  season: Int,
  query: Query,
  to_beat: Looseness? = none,
  top: Size? = none,
) -> List<Match> {
  Outcome { tally, listed, reader } = block_search.find(source, query, to_beat)
  @totals.add(Totals.of_block(season, source, query, tally))

  matches = if top is some(count) { tightest(listed, count) } else { listed }
  if reader is some(own) {
    match_table.write(edit @lines, own, season, matches, query.wanted)
  }

  matches
}

fn tightest(matches: [Match], top: Size) -> List<Match> {
  sorted.smallest(matches, top, (a, b) => {
    (a.stretch.looseness(), a.stretch.first) < (b.stretch.looseness(), b.stretch.first)
  })
}

type Row { looseness: Looseness, line: List<u8> }

// The `top` tightest matches so far, among some that are no longer needed.
type Ranking {
  top: Size,
  rows: List<Row> = [],
  // A later match has to be tighter than this to be listed.
  to_beat: Looseness? = none,
  totals: Totals = Totals.new(),
}

// What a match has to beat, going by the seasons that have been added up. Those are all earlier
// than any that's yet to begin, which can then pass over most of its matches.
locked port Bar = LatestBar { get, set }

type LatestBar { to_beat: Looseness? = none }

fn LatestBar.get(self) -> Looseness? { @to_beat }

fn LatestBar.set(edit self, to_beat: Looseness?) { @to_beat = to_beat }

// Prints the `top` tightest matches. Of two that are equally tight, the earlier comes first.
fn print_tightest(seasons: Archive, query: Query, top: Size) -> Totals {
  claim if succeeds { no_read_failed() }

  var ranking = with Bar = LatestBar {} {
    cores.fold(
      seasons.season_numbers(),
      :in_order,
      Ranking { top },
      season => {
        var own = Ranking { top, to_beat: Bar.get() }
        seasons.read_season(season, next => own.search(next, season, query))
        own
      },
      (edit all, take more) => {
        all.totals.add(more.totals)
        all.rows.append(take more.rows)
        all.trim()
        Bar.set(all.to_beat)
      },
    )
  }

  ranking.keep_tightest()
  if not ranking.rows.is_empty() {
    output.print(match_table.heading(seasons.has_teams()))
    output.write_with(add => for row in ranking.rows { add(row.line) })
  }

  ranking.totals
}

fn Ranking.search(edit self, source: Block, season: Int, query: Query) {
  var page = Page {}
  matches = page.add(source, season, query, @to_beat, @top)
  for index, line in page.lines.split_inclusive('\n') {
    @rows.push(Row { looseness: matches[index].stretch.looseness(), line })
  }

  @totals.add(page.totals)
  @trim()
}

// Sorting only when a quarter more rows have come keeps the time for each row small.
fn Ranking.trim(edit self) {
  if @rows.size - @top >= (if @to_beat is none { 0 } else { @top / 4 + 1 }) { @keep_tightest() }
}

fn Ranking.keep_tightest(edit self) {
  @rows.sort_by(row => row.looseness)
  @rows.truncate(@top)

  // If no rows are wanted, no match is tight enough.
  if @rows.size == @top { @to_beat = @rows.last()?.looseness else (0, 0) }
}

// Prints every match in the order it was played. Each block is printed as soon as it's ready, so
// the whole list is never in memory. No row of a damaged season is printed.
fn print_all(seasons: Archive, query: Query) -> Totals {
  claim if succeeds { no_read_failed() }

  cores.fold(
    seasons.jobs(),
    :in_order,
    Totals.new(),
    job => run_job(seasons, job, query),
    (edit total, take page) => {
      if total.matched.possessions == 0 and not page.lines.is_empty() {
        output.print(match_table.heading(seasons.has_teams()))
      }

      output.write(page.lines)
      total.add(page.totals)
    },
  )
}

fn run_job(seasons: Archive, job: Job, query: Query) -> Page {
  claim if succeeds { no_read_failed() }

  var page = Page {}, buffer = List<u8>()
  match job {
    :check(season) => seasons.read_season(season, _ => {})
    :read(part) =>
      seasons.read_part(part, edit buffer, next => { _ = page.add(next, part.season, query) })
  }

  page
}
