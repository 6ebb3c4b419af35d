// Writes the rows of the table of matches. There can be millions, so a row is put together from
// pieces that are worked out when the program is built.
import ./action { Action, Choices }
import ./action_tree { ActionSet }
import ./block { Reader }
import ./game_clock { GameTime, ticks_per_second }
import ./report
import ./search { Match }
import ./team { Team }
import ./windows { next_slot }

pub fn heading(has_teams: Bool) -> Text {
  "season  {report.place_heading(has_teams)}  seconds  points  stretch"
}

// Adds a line for each match. Its clock is the time that was left when the stretch began.
pub simd fn write(
  edit lines: List<u8>,
  reader: Reader,
  season: Int,
  matches: [Match],
  wanted: [Choices],
) {
  // A set is quicker than a list to test each event against.
  sets = wanted.map(choices => ActionSet.of(choices))
  var size = lines.size
  lines.reserve(usual_line_size * matches.size)
  for found in matches {
    // A stretch's slots are at least as many as its events.
    room = longest_numbers + word_size * (found.stretch.last - found.stretch.first + 1)
    if lines.size - size < room {
      lines.grow_by(room + min(usual_line_size * matches.size, 4096), 0)
    }

    own = reader.block.team_in(found.possession.number)
    time = reader.block.time_at(found.tick)
    size += write_numbers(edit lines[size..][..longest_numbers], season, found, own, time)
    size += write_stretch(edit lines[size..], reader, found, wanted, sets)
  }

  lines.truncate(size)
}

const usual_line_size = 100

// Seven cells, each with up to 19 digits, a point and two spaces, and one for the team.
const longest_numbers = 7 * 22 + team_cell_size
const team_cell_size = team.width + 2

// Where each cell ends, in a row whose numbers all fit. Two spaces come between cells. A team's
// cell comes after the possession's, and moves the rest along.
const season_end = 6
const possession_end = season_end + 2 + 10
const team_end = possession_end + team_cell_size
const game_end = possession_end + 2 + 4
const quarter_end = game_end + 2 + 7
const clock_end = quarter_end + 2 + 7
const seconds_end = clock_end + 2 + 7
const points_end = seconds_end + 2 + 6

// Returns the size of what it wrote.
inline fn write_numbers(
  edit line: [u8],
  season: Int,
  found: Match,
  own: Team?,
  time: GameTime,
) -> Size {
  require line.size == longest_numbers

  (possession, ticks) = (found.possession.number + 1, found.stretch.ticks)
  largest = max(max(season, time.game), max(max(ticks, found.points), possession / 10_000))
  if largest >= 10_000 {
    return write_wide_numbers(edit line, season, found, own, time)
  }

  line[..64].fill(' ')
  put_before(edit line, season_end, four_digits[season])
  if possession >= 10_000 {
    put_before(edit line, possession_end - 4, four_digits[possession / 10_000])
    put_before(edit line, possession_end, four_digits[possession % 10_000] | spaces_to_zeros)
  } else {
    put_before(edit line, possession_end, four_digits[possession])
  }

  var shift = 0
  if own is some(known) {
    put_before(edit line, team_end, known.cell)
    line[64..][..team_cell_size].fill(' ')
    shift = team_cell_size
  }

  put_before(edit line, shift + game_end, four_digits[time.game])
  put_before(edit line, shift + quarter_end, four_digits[time.quarter])

  // In the clock and the seconds, the last byte is the tenths.
  line.store_le64(shift + clock_end - 7, scoreboards[time.ticks_left / ticks_per_second])
  line[shift + clock_end - 1] = '0' + u8(time.ticks_left % ticks_per_second)
  put_before(edit line, shift + seconds_end - 2, four_digits[ticks / ticks_per_second])
  line[shift + seconds_end - 2] = '.'
  line[shift + seconds_end - 1] = '0' + u8(ticks % ticks_per_second)

  put_before(edit line, shift + points_end, four_digits[found.points])
  shift + points_end + 2
}

// Writes four bytes, so that they stop at `end`.
inline fn put_before(edit line: [u8], end: Size, bytes: u32) { line.store_le32(end - 4, bytes) }

// This is for numbers that may not fit their columns.
fn write_wide_numbers(
  edit line: [u8],
  season: Int,
  found: Match,
  own: Team?,
  time: GameTime,
) -> Size {
  var cells = ""
  report.add_cell(edit cells, "{season}", 6)
  report.add_place(edit cells, found.possession, own, time)
  report.add_cell(edit cells, game_clock.seconds_text(found.stretch.ticks), 7)
  report.add_cell(edit cells, "{found.points}", 6)
  line[..cells.size].copy_from(cells)
  cells.size
}

// Each step takes the first event that meets it, and the others are in parentheses. The last step
// isn't met early, or there would be a tighter stretch. Returns the size of what it wrote.
inline fn write_stretch(
  edit line: [u8],
  reader: Reader,
  found: Match,
  wanted: [Choices],
  sets: [ActionSet],
) -> Size {
  var size = write_word(edit line, 0, taken(reader, wanted[0], found.stretch.first), true)
  if wanted.size > 1 {
    var seen = 1, slot = next_slot(found.stretch.first)
    while slot < found.stretch.last {
      action = reader.action_at(slot)
      is_wanted = sets[seen].contains(action)
      size = write_word(edit line, size, action, is_wanted)
      seen += Int(is_wanted)
      slot = next_slot(slot)
    }

    last = taken(reader, wanted[wanted.size - 1], found.stretch.last)
    size = write_word(edit line, size, last, true)
  }

  line[size - 1] = '\n'
  size
}

// Returns the action by which this slot's event met a step. With one choice, it needn't be read.
inline fn taken(reader: Reader, choices: [Action], slot: Size) -> Action {
  if choices is [only] { only } else { reader.action_at(slot) }
}

// Writes a word and a space at `start`, and returns their end. It also writes over what follows.
inline fn write_word(edit line: [u8], start: Size, action: Action, is_wanted: Bool) -> Size {
  number = 2 * Int(action) + Int(is_wanted)
  line[start..][..word_size].copy_from(words[number])
  start + word_sizes[number]
}

// Each action's word in parentheses, and then without them. Both end with a space.
const texts: List<Text> =
  Action.all.flat_map(action => ["({action.label()}) ", "{action.label()} "])

const word_size = 32
const words: List<[u8; word_size]> = texts.map(text => padded(text))
const word_sizes: List<u8> = texts.map(text => u8(text.size))

fn padded(text: Str) -> [u8; word_size] {
  var word = [u8(0); word_size]
  word[..text.size].copy_from(text)
  word
}

// Each number below 10,000, after enough spaces to make four bytes.
const four_digits: [u32; 10_000] = list_four_digits()
const spaces_to_zeros: u32 = 0x1010_1010

fn list_four_digits() -> [u32; 10_000] {
  var all = [u32(0); 10_000]
  for number in 0..10_000 { all[number] = "{number}".pad_start(4).bytes.load_le32(0) }
  all
}

// The scoreboard at each whole second that can be left, as its cell and a space.
const second_count = game_clock.ticks_per_quarter / ticks_per_second + 1
const scoreboards: [u64; second_count] = list_scoreboards()

fn list_scoreboards() -> [u64; second_count] {
  var all = [u64(0); second_count]
  for second in 0..second_count {
    time = GameTime { game: 1, quarter: 1, ticks_left: second * ticks_per_second }
    all[second] = "{time.scoreboard().pad_start(7)} ".bytes.load_le64(0)
  }

  all
}
