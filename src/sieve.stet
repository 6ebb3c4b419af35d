// Finds which of a block's possessions match, by making all the leaps in a window at once.
//
// A cursor starts on each event that has the first wanted action. One addition then takes every
// cursor in a word to the next wanted action, as its carry runs over the events in between. That
// gives the totals, and leaves only the possessions that might be listed to the search proper.
import ./action { Action }
import ./action_tree { ActionSet }
import ./block { Block }
import ./clock_bits { is_less }
import ./landmarks { Landmarks, Scores }
import ./report { Tally }
import ./rows { Row, lanes, row_of }
import ./search { Query }
import ./windows { Batch, Marks, Windows }
import ./possession_bits

pub data Sifted {
  matched: Tally,
  // These only cover the windows that have a match.
  places: Landmarks,
  // The last event of each stretch that might be listed.
  leads: Marks,
}

// Returns none if nothing matches. A match that takes more than `listed_ticks` may have no lead.
pub fn sift(source: Block, query: Query, listed_ticks: Int?) -> Sifted? {
  require not source.possessions.has_long_possession

  if query.wanted.any(action => query.ruled_out.has(action)) { return none }
  if query.max_ticks is some(limit) and limit < 0 { return none }

  var visited = Windows.all(source.window_count())
  wanted = try locate_wanted(source, query.wanted, edit visited)
  ruled_out = source.actions.locate(ActionSet.of(query.ruled_out), visited)
  var ends = leap(source, wanted, ruled_out, visited)
  visited.narrow(ends)

  var leads =
    check_times(source, wanted, ruled_out, visited, query.max_ticks, listed_ticks, edit ends)
  if query.max_ticks is not none { visited.narrow(ends) }
  if visited.batch_count() == 0 { return none }

  scores = Scores.locate(source, visited)
  matched = tally(source, ends, scores, visited)
  Sifted { matched, places: Landmarks { wanted, ruled_out, scores }, leads }
}

// Locates the rarest action first. Each of the others is only looked for in the windows where those
// before it can still make a match. Returns none if there are no such windows.
fn locate_wanted(source: Block, wanted: [Action], edit visited: Windows) -> List<Marks>? {
  var by_rarity = List<(Size, Action)>()
  for action in wanted {
    if by_rarity.all(known => known.1 != action) {
      by_rarity.push((source.actions.count(ActionSet.of([action])), action))
    }
  }

  by_rarity.sort_by(known => known.0)
  if by_rarity[0].0 == 0 { return none }

  // `located` is in the order of `wanted`, and `positions` says where each of them is in that.
  var located = List<Marks>(), positions = List<Int>()
  for (_, action) in by_rarity {
    if located.size == 1 {
      visited.narrow(located[0])
    } else if located.size > 1 {
      visited.narrow(leap(source, located, Marks.new(source.window_count()), visited))
    }

    if visited.batch_count() == 0 { return none }
    marks = source.actions.locate(ActionSet.of([action]), visited)
    for position, other in wanted {
      if other != action { continue }
      at = positions.partition_point(earlier => earlier < position)
      positions.insert(at, position)
      located.insert(at, marks)
    }
  }

  located
}

// One leap, from a set of cursors to the next wanted action. A cursor runs `through` some events,
// and survives if it stops at a `target`. It also stops at the start of a possession, at a
// ruled-out action, and at a later cursor, whose stretch would be the tighter of the two.
type Leap { through: Row, targets: Row }

inline fn Leap.of(cursors: Row, next: Row, starts: Row, ruled_out: Row) -> Leap {
  Leap {
    through: row_of(k => ~(cursors[k] | next[k] | starts[k] | ruled_out[k])),
    targets: row_of(k => next[k] & ~starts[k]),
  }
}

// Returns where these cursors land. They can be any of those that the leap was made for.
inline fn Leap.carry(self, cursors: Row) -> Row {
  row_of(k => (@through[k] +% (cursors[k] <<% 1)) & @targets[k])
}

// Marks each event that ends a stretch with the wanted actions in order, and none that's ruled out.
simd fn leap(source: Block, wanted: [Marks], ruled_out: Marks, visited: Windows) -> Marks {
  var ends = Marks.new(source.window_count())
  for index in 0..visited.batch_count() {
    batch = visited.batch(index)
    (starts, barred) = (source.possessions.starts.load(batch), ruled_out.load(batch))
    var cursors = wanted[0].load(batch)
    for next in wanted[1..] {
      cursors = Leap.of(cursors, next.load(batch), starts, barred).carry(cursors)
    }

    ends.store(batch, cursors)
  }

  ends
}

// Takes the stretches that are over `max_ticks` out of `ends`, and returns the leads.
simd fn check_times(
  source: Block,
  wanted: [Marks],
  ruled_out: Marks,
  visited: Windows,
  max_ticks: Int?,
  listed_ticks: Int?,
  edit ends: Marks,
) -> Marks {
  is_any_listed = (listed_ticks else 0) >= 0
  if max_ticks is none and listed_ticks is none { return ends }

  var leads = Marks.new(source.window_count())
  if max_ticks is none and not is_any_listed { return leads }

  (limit, bar) = (max_ticks else Int.max_value(), max(listed_ticks else Int.max_value(), 0))
  var leaps = List.filled(wanted.size - 1, Leap { through: rows.zeros, targets: rows.zeros })
  for index in 0..visited.batch_count() {
    batch = visited.batch(index)
    (starts, barred) = (source.possessions.starts.load(batch), ruled_out.load(batch))
    firsts = wanted[0].load(batch)
    var cursors = copy firsts
    for step, next in wanted[1..] {
      made = Leap.of(cursors, next.load(batch), starts, barred)
      leaps[step] = made
      cursors = made.carry(cursors)
    }

    var watch = Stopwatch { limit, bar }, wraps = rows.zeros
    for plane in source.clock.planes {
      bits = plane.load(batch)
      wraps = row_of(k => is_less(bits[k], bits[k] <<% 1, wraps[k]))
      watch.add_bit(bits, firsts, leaps)
    }

    // Leads may include loose stretches, so only a limit needs the bits that weren't saved. Each of
    // those flips wherever the bits below it wrap around.
    if max_ticks is not none {
      wraps = row_of(k => wraps[k] & possession_bits.occupied(starts[k]) & ~starts[k])
      while not rows.is_zero(wraps) {
        bits = row_of(k => running_parity(wraps[k]))
        watch.add_bit(bits, firsts, leaps)
        wraps = row_of(k => wraps[k] & ~bits[k])
      }
    }

    // A number that has bits left over is greater than any of the times.
    (over_limit, over_bar) = (all_if(watch.limit == 0), all_if(watch.bar == 0))
    kept = row_of(k => cursors[k] & ~(watch.over_limit[k] & over_limit))
    ends.store(batch, kept)
    if is_any_listed {
      leads.store(batch, row_of(k => kept[k] & ~(watch.over_bar[k] & over_bar)))
    }
  }

  leads
}

inline fn all_if(condition: Bool) -> u64 { 0 -% u64(Int(condition)) }

// Works out the time of every stretch in a batch, a bit at a time from the lowest, and compares it
// with two numbers. `limit` and `bar` have the bits of those that are still to come.
type Stopwatch {
  limit: Int,
  bar: Int,
  borrows: Row = rows.zeros,
  over_limit: Row = rows.zeros,
  over_bar: Row = rows.zeros,
}

// `bits` has the next bit of each event's tick. That of a stretch's first event leaps to its last.
inline fn Stopwatch.add_bit(edit self, bits: Row, firsts: Row, leaps: [Leap]) {
  var began = row_of(k => bits[k] & firsts[k])
  for step in leaps { began = step.carry(began) }

  (limit_bit, bar_bit) = (all_if(@limit & 1 == 1), all_if(@bar & 1 == 1))
  for k in 0..lanes {
    elapsed = bits[k] ^ began[k] ^ @borrows[k]
    @borrows[k] = is_less(bits[k], began[k], @borrows[k])
    @over_limit[k] = is_less(limit_bit, elapsed, @over_limit[k])
    @over_bar[k] = is_less(bar_bit, elapsed, @over_bar[k])
  }

  (@limit, @bar) = (@limit >> 1, @bar >> 1)
}

// Each bit becomes the exclusive or of itself and all the bits below it.
inline fn running_parity(word: u64) -> u64 {
  var bits = word
  for step in 0..6 { bits ^= bits <<% (1 << step) }
  bits
}

// Counts the possessions that have a mark in `ends`, and adds up their points.
simd fn tally(source: Block, ends: Marks, scores: Scores, visited: Windows) -> Tally {
  var possessions = rows.zeros, points = rows.zeros
  for index in 0..visited.batch_count() {
    batch = visited.batch(index)
    (starts, marked) = (source.possessions.starts.load(batch), ends.load(batch))
    (ones, twos) = (scores.ones.load(batch), scores.twos.load(batch))
    for k in 0..lanes {
      openings = spread_back(marked[k], starts[k]) & starts[k]
      events = openings | (~starts[k] & ~(~starts[k] +% (openings <<% 1)))
      possessions[k] +%= u64(openings.count_ones())
      points[k] +%= u64((events & ones[k]).count_ones() + 2 * (events & twos[k]).count_ones())
    }
  }

  Tally { possessions: Int(possessions.sum()), points: Int(points.sum()) }
}

// Also marks the events before each mark, back to the start of its possession.
inline fn spread_back(marks: u64, starts: u64) -> u64 {
  var spread = marks, is_open = ~starts
  for step in 0..6 {
    spread |= (spread & is_open) >> (1 << step)
    is_open &= is_open <<% (1 << step)
  }

  spread
}
