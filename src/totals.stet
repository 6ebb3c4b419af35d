// Adds up what a search finds, over blocks and seasons. A block can only be added where the one
// before it ended, so no possession is counted twice.
import ./block { Block }
import ./block_search { is_tally_of }
import ./matching { Query, matched_count, matched_points, points_before, searched_count }
import ./report
import ./tally { Tally }
import ./team { Team }

// A season, and how many of its possessions have gone by.
pub type Place = (Int, Int)

// The possessions from one place up to another.
pub data Run { start: Place, end: Place }

// The next run goes on from this one, or begins a later season.
pub fn Run.is_followed_by(self, next: Run) -> Bool {
  next.start == @end or (next.start.0 > @end.0 and next.start.1 == 0)
}

// For claims: a block that has been counted.
spec data Counted { season: Int, source: Block, query: Query }

spec fn Counted.start(self) -> (Int, Int) { (@season, @source.first_possession) }

spec fn Counted.end(self) -> (Int, Int) {
  (@season, @source.first_possession + @source.possessions.count)
}

spec fn is_no_later(one: (Int, Int), other: (Int, Int)) -> Bool {
  one.0 < other.0 or (one.0 == other.0 and one.1 <= other.1)
}

// The possessions that matched, and all that were searched.
pub type Totals {
  pub readonly matched: Tally = Tally {},
  pub readonly searched: Tally = Tally {},
  pub readonly run: Run? = none,
  blocks: ProofOnly<List<Counted>> = proof_only([]),
}
  // They're the sums of what the rules give for each block.
  claim @matched.possessions == @blocks.sum(
    counted => matched_count(counted.source, counted.query, counted.source.possessions.count)
  )
  claim @matched.points == @blocks.sum(
    counted => matched_points(counted.source, counted.query, counted.source.possessions.count)
  )
  claim @searched.possessions == @blocks.sum(
    counted => searched_count(counted.source, counted.query.team, counted.source.possessions.count)
  )
  claim @searched.points == @blocks.sum(
    counted => points_before(counted.source, counted.query.team, counted.source.slot_count())
  )
  // No two of those blocks share a possession.
  claim every later in 0..@blocks.size {
    every earlier in 0..later { is_no_later(@blocks[earlier].end(), @blocks[later].start()) }
  }
  claim if @run is some(run) {
    is_no_later(run.start, run.end) and every counted in @blocks {
      is_no_later(run.start, counted.start()) and is_no_later(counted.end(), run.end)
    }
  } else {
    @blocks.is_empty()
  }

pub fn Totals.new() -> Totals { Totals {} }

pub fn Totals.of_block(season: Int, source: Block, query: Query, matched: Tally) -> Totals {
  proved require is_tally_of(matched, source, query)
  claim result.matched == matched

  start: Place = (season, source.first_possession)
  end: Place = (season, source.first_possession + source.possessions.count)
  Totals {
    matched,
    searched: Tally.of_block(source, query.team),
    run: Run { start, end },
    blocks: proof_only([Counted { season, source, query }]),
  }
}

pub fn Totals.add(edit self, more: Totals) {
  require @run is not some(run) or more.run is not some(next) or run.is_followed_by(next)
  claim @blocks == old @blocks + more.blocks

  next = more.run else return
  @matched.add(more.matched)
  @searched.add(more.searched)
  @run = Run { start: @run?.start else next.start, end: next.end }
  @blocks = proof_only(@blocks + more.blocks)
}

pub fn Totals.summary(self, only: Team?) -> Text { report.summary(@matched, @searched, only) }
