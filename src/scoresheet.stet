// What an imported block has beside its events: the periods that they were played in, and who had
// the ball in each possession. Numbers are little-endian.
//
//   8 bytes   the number of periods
//   8 bytes   the number of teams
//   periods   for each, its horn in 4 bytes, its game in 2, and its quarter in 2
//   teams     each one's cell in 4 bytes, from the least to the greatest
//   codes     a byte for each possession, which is its team's position among those
//   64 bytes  zeros, so that a vector of codes can be loaded from any possession on
part proofs/scoresheet

import masks
import ./bit_counts { is_spread, ones_below }
import ./game_clock { Period, period_at, ticks_per_quarter }
import ./possession_bits {
  begun_before, has_event, is_packed, is_spread_on, occupied, possession_of, spread_on, window_size,
}
import ./rows { lanes, row_of }
import ./team { Team }
import ./windows { Batch, Marks, SavedBits }

const counts_size = 16
const period_size = 8
const spare_codes = 64

// A block can have no more than this, as a code is a byte.
pub const most_teams = 256

// A scoresheet on its way into a file. `teams` has one for each possession.
pub data Draft { periods: [Period], teams: [Team] }

// Returns the part that's needed for some of the possessions, whose events have these ticks.
pub fn Draft.part(self, first_possession: Size, count: Size, ticks: [Int]) -> Draft {
  (first, last) = (period_at(@periods, ticks[0]), period_at(@periods, ticks[ticks.size - 1]))
  Draft { periods: @periods[first..last + 1], teams: @teams[first_possession..][..count] }
}

pub fn Draft.write(self, edit bytes: List<u8>) {
  var cells = @teams.map(own => own.cell).sorted()
  cells.dedup()

  bytes.put_le64(u64(@periods.size))
  bytes.put_le64(u64(cells.size))
  for period in @periods {
    bytes.put_le32(period.horn)
    bytes.put_le16(period.game)
    bytes.put_le16(period.quarter)
  }

  for cell in cells { bytes.put_le32(cell) }
  for own in @teams {
    bytes.push(u8(cells.partition_point(cell => cell < own.cell)))
  }

  bytes.grow_by(spare_codes, 0)
}

pub type Scoresheet { pub readonly periods: List<Period>, teams: List<Team>, codes: [u8] }
  // Each possession has a team, and no team has two codes.
  claim every possession in 0..@possession_count() { @team_of(possession) is not none }
  claim every later in 0..@teams.size {
    every earlier in 0..later { @teams[earlier].cell < @teams[later].cell }
  }

pub spec fn Scoresheet.possession_count(self) -> Int { @codes.size - spare_codes }

// Returns the scoresheet of a block with so many possessions, and the bytes that follow it. It's
// none unless each possession has a team, and each tick from the first to the last has a time.
pub simd fn Scoresheet.of(
  bytes: [u8],
  possession_count: Size,
  first_tick: Int,
  last_tick: Int,
) -> (Scoresheet, [u8])? {
  claim if result is some((sheet, _)) { sheet.possession_count() == possession_count }

  period_count = Int(try u32.of(try bytes.le64(0)))
  team_count = Int(try u32.of(try bytes.le64(8)))
  teams_start = counts_size + period_size * period_count
  codes_start = teams_start + team.width * team_count
  end = codes_start + possession_count + spare_codes
  if end > bytes.size or team_count > most_teams { return none }

  periods = bytes[counts_size..teams_start].load_le64s(word => Period {
    horn: u32.wrap(word),
    game: u16.wrap(word >> 32),
    quarter: u16.wrap(word >> 48),
  })

  var timed = first_tick
  for period in periods {
    if not (timed <= period.horn <= timed + ticks_per_quarter) { return none }
    timed = Int(period.horn) + 1
  }

  if last_tick >= timed { return none }

  var teams = List<Team>()
  for at in teams_start..codes_start by team.width {
    next = try Team.of_cell(bytes.load_le32(at))
    if teams.last() is some(previous) and previous.cell >= next.cell { return none }
    teams.push(next)
  }

  codes = bytes[codes_start..end]
  if (try codes.max()) >= teams.size { return none }
  (Scoresheet { periods, teams, codes }, bytes[end..])
}

// What the bytes mean. Every claim about teams is in these terms.
pub spec fn Scoresheet.team_of(self, possession: Int) -> Team? {
  @teams.get(try @codes.get(possession))
}

pub spec fn Scoresheet.has_event_of(self, wanted: Team, starts: SavedBits, slot: Int) -> Bool {
  has_event(starts, slot) and @team_of(possession_of(starts, slot)) == wanted
}

// How many of the first `count` possessions are a team's.
pub spec fn Scoresheet.count_before(self, wanted: Team, count: Int) -> Int {
  decreases count

  if count <= 0 {
    0
  } else {
    @count_before(wanted, count - 1) + Int(@team_of(count - 1) == wanted)
  }
}

// A block's possessions are numbered from 0.
pub inline fn Scoresheet.team_at(self, possession: Size) -> Team {
  claim result == @team_of(possession)

  @teams[@codes[possession]]
}

// Returns none if the block doesn't have that team.
inline fn Scoresheet.code_of(self, wanted: Team) -> u8? {
  claim every possession: Int {
    (@team_of(possession) == wanted) == (result is some(code) and @codes.get(possession) == code)
  }

  u8(try @teams.find(wanted))
}

// Returns how many possessions a team has.
pub simd fn Scoresheet.count(self, wanted: Team) -> Size {
  claim result == @count_before(wanted, @possession_count())

  code = @code_of(wanted) else return 0
  @codes[..@codes.size - spare_codes].count(other => other == code)
}

// Marks the events of a team's possessions, or returns none if the block doesn't have that team.
pub simd fn Scoresheet.locate(self, wanted: Team, starts: SavedBits) -> Marks? {
  proved require is_packed(starts)
  claim if result is some(marks) { marks.words.size == starts.bytes.size / 8 }
  claim every slot in 0..64 * (starts.bytes.size / 8) {
    (result is some(marks) and marks.has(slot)) == @has_event_of(wanted, starts, slot)
  }

  code = try @code_of(wanted)
  var marks = Marks.new(starts.word_count()), begun = 0
  for index in 0..starts.word_count() / lanes {
    invariant begun == begun_before(starts, 64 * lanes * index)
    invariant every window in 0..lanes * index {
      @marks_team(marks.at(window), wanted, starts, window)
    }

    first = lanes * index
    words = starts.row(first)

    // This has a bit for each of a window's possessions, even one that began in an earlier window.
    var owned = rows.zeros
    for k in 0..lanes {
      invariant begun == begun_before(starts, 64 * (first + k))
      invariant every done in 0..k { @lists_owned(owned[done], wanted, starts, first + done) }

      proof possession_bits.begun_by_word(starts, first + k)
      part = @codes[begun - 1 + Int(words[k] & 1)..][..spare_codes]
      owned[k] = masks.bitmask_x64(n => part[n] == code)
      begun += words[k].count_ones() - 1
    }

    firsts = row_of(k => words[k] | 1)
    openings = rows.deposit(owned, firsts)
    events = row_of(k => spread_on(openings[k], firsts[k]) & occupied(words[k]))
    prove every k in 0..lanes { @marks_team(events[k], wanted, starts, first + k) } by {
      window_is_marked(self, wanted, starts, first + k, owned[k], openings[k])
    }

    spec before = marks
    marks.store(Batch { first, picked: [] }, events)
    prove every window in 0..first + lanes {
      marks.at(window) == if window < first { before.at(window) } else { events[window - first] }
    }
  }

  marks
}
