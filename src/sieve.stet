// Finds which of a block's possessions match, by making all the leaps in a window at once.
//
// A cursor starts on each event that has the first wanted action, and leaps to each of the others
// in turn. That gives the totals, and leaves only the matches that might be listed to the search
// proper.
part proofs/sieve

import ./action { Action }
import ./action_tree { ActionSet }
import ./block { Block }
import ./leaps { Course, Leap, course_begins, course_goes_on }
import ./matching { Query }
import ./report { Tally }
import ./rows { Row, lanes, row_of }
import ./stopwatch { Bound, Stopwatch }
import ./windows { Batch, Marks, Windows, window_capacity }

pub data Sifted {
  // Every window that has a match is among these, and the marks may leave out the others.
  visited: Windows,
  wanted: List<Marks>,
  ruled_out: Marks,
  // The last event of each stretch that keeps the rules, and of those that might be listed.
  ends: Marks,
  leads: Marks,
}

// Returns none if nothing matches. A match that takes more than `listed_ticks` has no lead.
pub fn sift(source: Block, query: Query, listed_ticks: Int?) -> Sifted? {
  require not source.possessions.has_long_possession

  if query.wanted.size > window_capacity { return none }
  if query.wanted.any(action => query.ruled_out.has(action)) { return none }
  if query.max_ticks is some(limit) and limit < 0 { return none }

  var visited = Windows.all(source.window_count())
  wanted = try locate_wanted(source, query.wanted, edit visited)
  ruled_out = source.actions.locate(ActionSet.of(query.ruled_out), visited)
  var ends = leap(source, wanted, ruled_out, visited)
  visited.narrow(ends)

  leads = check_times(source, wanted, ruled_out, visited, query.max_ticks, listed_ticks, edit ends)
  if query.max_ticks is not none { visited.narrow(ends) }
  if visited.batch_count() == 0 { return none }

  Sifted { visited, wanted, ruled_out, ends, leads }
}

// Locates the rarest action first. Each of the others is only looked for in the windows where those
// before it can still make a match. Returns none if there are no such windows.
fn locate_wanted(source: Block, wanted: [Action], edit visited: Windows) -> List<Marks>? {
  var by_rarity = List<(Size, Action)>()
  for action in wanted {
    if by_rarity.all(known => known.1 != action) {
      by_rarity.push((source.actions.count(ActionSet.of([action])), action))
    }
  }

  by_rarity.sort_by(known => known.0)
  if by_rarity[0].0 == 0 { return none }

  // `located` is in the order of `wanted`, and `positions` says where each of them is in that.
  var located = List<Marks>(), positions = List<Int>()
  for (_, action) in by_rarity {
    if located.size == 1 {
      visited.narrow(located[0])
    } else if located.size > 1 {
      visited.narrow(leap(source, located, none, visited))
    }

    if visited.batch_count() == 0 { return none }
    marks = source.actions.locate(ActionSet.of([action]), visited)
    for position, other in wanted {
      if other != action { continue }
      at = positions.partition_point(earlier => earlier < position)
      positions.insert(at, position)
      located.insert(at, marks)
    }
  }

  located
}

// Marks each event that ends a stretch with the wanted actions in order, and none that's ruled out.
simd fn leap(source: Block, wanted: [Marks], ruled_out: read Marks?, visited: Windows) -> Marks {
  var ends = Marks.new(source.window_count())
  for index in 0..visited.batch_count() {
    batch = visited.batch(index)
    (starts, barred) =
      (source.possessions.starts.load(batch), ruled_out?.load(batch) else rows.zeros)
    var cursors = wanted[0].load(batch)
    for next in wanted[1..] {
      cursors = Leap.of(cursors, next.load(batch), starts, barred).carry(cursors)
    }

    ends.store(batch, cursors)
  }

  ends
}

// Takes the stretches that are over `max_ticks` out of `ends`, and returns those that are also
// within `listed_ticks`.
fn check_times(
  source: Block,
  wanted: [Marks],
  ruled_out: Marks,
  visited: Windows,
  max_ticks: Int?,
  listed_ticks: Int?,
  edit ends: Marks,
) -> Marks {
  is_any_listed = (listed_ticks else 0) >= 0
  lists_all = listed_ticks is not some(bar) or bar >= (max_ticks else Int.max_value())
  var bounds = List<Int>()
  if max_ticks is some(limit) { bounds.push(limit) }
  if listed_ticks is some(bar) and is_any_listed and not lists_all { bounds.push(bar) }

  var timely = ends_within(source, wanted, ruled_out, visited, bounds)
  leads = if is_any_listed and not lists_all { timely.pop() } else { none }
  if timely.pop() is some(kept) { ends = kept }
  leads else (if is_any_listed { ends } else { Marks.new(0) })
}

// For each number of ticks, marks the ends of the stretches that take no more. The first number has
// to be the greatest.
simd fn ends_within(
  source: Block,
  wanted: [Marks],
  ruled_out: Marks,
  visited: Windows,
  ticks: [Int],
) -> List<Marks> {
  require visited.total == source.window_count()
  claim result.size == ticks.size
  claim every which, ends in result {
    has_timely_ends(
      ends,
      source,
      course_of(source, wanted, ruled_out),
      ticks[which],
      visited,
      visited.batch_count(),
    )
  }

  if ticks.is_empty() { return [] }

  course: ProofOnly<Course> = proof_only(course_of(source, wanted, ruled_out))
  bounds = ticks.map(most => Bound.of(most, source.clock.planes.size))
  var timely = ticks.map(_ => Marks.new(visited.total)), watch = Stopwatch.new(bounds[0])
  var leaps = List.filled(wanted.size - 1, Leap { through: rows.zeros, targets: rows.zeros })
  for index in 0..visited.batch_count() {
    invariant timely.size == ticks.size and leaps.size == wanted.size - 1
    invariant every which, ends in timely {
      has_timely_ends(ends, source, course, ticks[which], visited, index)
    }

    batch = visited.batch(index)
    firsts = make_leaps(edit leaps, source, wanted, ruled_out, batch)
    watch.time(source.clock, batch, firsts, leaps, course)
    for which, bound in bounds {
      invariant timely.size == ticks.size
      invariant every at, ends in timely {
        has_timely_ends(ends, source, course, ticks[at], visited, index + Int(at < which))
      }

      row = watch.within(bound, proof_only(source.clock), proof_only(batch), course)
      timely[which].store(batch, row)
      prove has_timely_ends(timely[which], source, course, ticks[which], visited, index + 1)
    }
  }

  timely
}

// Works out each leap in a batch's windows, and returns the cursors that make the first.
inline fn make_leaps(
  edit leaps: [Leap],
  source: Block,
  wanted: [Marks],
  ruled_out: Marks,
  batch: Batch,
) -> Row {
  spec course = course_of(source, wanted, ruled_out)
  proved require leaps.size == wanted.size - 1
  claim course.is_run_by(result, leaps, batch)

  (starts, barred) = (source.possessions.starts.load(batch), ruled_out.load(batch))
  firsts = wanted[0].load(batch)
  prove every k in 0..lanes { firsts[k] == course.cursors(batch.window(k), 0) } by {
    course_begins(course, batch.window(k))
  }

  var cursors = copy firsts
  for step, next in wanted[1..] {
    invariant course.is_at(cursors, batch, step)
      and every done in 0..step { course.takes(leaps[done], batch, done) }

    made = Leap.of(cursors, next.load(batch), starts, barred)
    leaps[step] = made
    cursors = made.carry(cursors)
    prove course.takes(made, batch, step)
    prove every k in 0..lanes { cursors[k] == course.cursors(batch.window(k), step + 1) } by {
      course_goes_on(course, batch.window(k), step)
    }
  }

  firsts
}

// Counts the possessions that have a mark in `ends`, and adds up their points.
pub simd fn tally(source: Block, ends: Marks, visited: Windows) -> Tally {
  var matched = Marks.new(source.window_count()), possessions = rows.zeros
  for index in 0..visited.batch_count() {
    batch = visited.batch(index)
    (starts, marked) = (source.possessions.starts.load(batch), ends.load(batch))
    openings = row_of(k => spread_back(marked[k], starts[k]) & starts[k])
    for k in 0..lanes { possessions[k] +%= u64(openings[k].count_ones()) }

    // A carry from each opening runs over the rest of its possession.
    matched.store(
      batch,
      row_of(k => openings[k] | ~(starts[k] | (~starts[k] +% (openings[k] <<% 1)))),
    )
  }

  Tally { possessions: Int(possessions.sum()), points: source.actions.points_of(matched, visited) }
}

// Also marks the events before each mark, back to the start of its possession.
inline fn spread_back(marks: u64, starts: u64) -> u64 {
  var spread = marks, is_open = ~starts
  for step in 0..6 {
    spread |= (spread & is_open) >> (1 << step)
    is_open &= is_open <<% (1 << step)
  }

  spread
}
