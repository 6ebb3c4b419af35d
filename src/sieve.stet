// Finds which of a block's possessions match, by making all the leaps in a window at once.
//
// A cursor starts on each event that meets the first step, and leaps to each of the others in
// turn. That gives the totals, and leaves only the matches that might be listed to the search
// proper.
part proofs/locating, proofs/sieve, proofs/tally

import ./action { Action, Choices }
import ./action_tree { ActionSet }
import ./bit_counts { ones_below }
import ./block { Block }
import ./landmarks { is_narrower, marks_any, marks_each, marks_team }
import ./leaps {
  Course, Leap, course_begins, cursor_is_clear, cursor_lands, departure, origins_keep_order,
  some_cursor_lands,
}
import ./matching {
  Query, are_apart, are_ends, ends_a_match, has_in_order, has_no_match, holds_an_end, is_match,
  is_matched, is_searched, is_within, latest_start, matched_count, matched_points, points_in,
}
import ./possession_bits { begins_at, begun_before, is_spread_on, spread_on }
import ./rows { Row, lanes, row_of }
import ./stopwatch { Bound, Stopwatch }
import ./sums
import ./tally { Tally }
import ./team { Team }
import ./windows { Batch, Marks, Windows, batch_adds_up, visits_add_up, window_capacity }

pub data Sifted {
  // Every window that has a match is among these, and the marks may leave out the others.
  visited: Windows,
  wanted: List<Marks>,
  ruled_out: Marks,
  // The last event of each stretch that keeps the rules, and of those that might be listed.
  ends: Marks,
  leads: Marks,
}

pub spec fn visits_matches(visited: Windows, source: Block, query: Query) -> Bool {
  64 * visited.total == source.slot_count() and every last in 0..source.slot_count() {
    every first in 0..last + 1 {
      if is_match(source, query, first, last) { visited.visits(last / 64) }
    }
  }
}

// Returns none if nothing matches. A match that takes more than `listed_ticks` has no lead.
pub fn sift(source: Block, query: Query, listed_ticks: Int?) -> Sifted? {
  require not source.possessions.has_long_possession
  proved require are_apart(query.wanted, query.ruled_out)
  claim if result is some(sifted) {
    are_ends(source, query, none, sifted.ends)
      and are_ends(source, query, listed_ticks, sifted.leads)
  } else {
    has_no_match(source, query)
  }

  claim if result is some(sifted) {
    visits_matches(sifted.visited, source, query)
      and marks_each(sifted.wanted, source, query.wanted, sifted.visited)
      and marks_any(sifted.ruled_out, source, query.ruled_out, sifted.visited)
  }

  if query.wanted.size > window_capacity or (query.max_ticks is some(limit) and limit < 0) {
    proof cannot_match(source, query)
    return none
  }

  var visited = Windows.all(source.window_count())

  // `own` marks the events of the query's team. Only the windows that have some need a visit.
  var own: Marks? = none
  if query.team is some(only) {
    own = landmarks.locate_team(source, only)
    narrow(edit visited, try own, source, query)
  }

  wanted = try locate_wanted(source, query, edit visited)
  ruled_out = landmarks.locate(source, query.ruled_out, visited)
  var ends = leap(source, wanted, ruled_out, visited)

  // A window may have other teams' possessions too, and the leaps were made in those as well.
  spec (course, all_ends, all_visited) = (course_of(source, wanted, ruled_out), ends, visited)
  if own is some(marks) { ends.keep(marks) }
  proof kept_ends_are_own(ends, all_ends, own, course, source, query, visited)
  narrow(edit visited, ends, source, query)
  proof narrowing_keeps_ends(ends, course, source, query, all_visited, visited)

  leads = check_times(source, query, wanted, ruled_out, visited, listed_ticks, edit ends)
  if query.max_ticks is not none { narrow(edit visited, ends, source, query) }
  if visited.batch_count() == 0 { return none }

  Sifted { visited, wanted, ruled_out, ends, leads }
}

// Leaves out the windows that have no mark, and so no match.
inline fn narrow(edit visited: Windows, marks: Marks, _source: Block, _query: Query) {
  proved require visits_matches(visited, _source, _query) and marks_matches(marks, _source, _query)
  claim visits_matches(visited, _source, _query) and is_narrower(visited, old visited, _source)
  claim keeps_marked(visited, old visited, marks)

  visited.narrow(marks)
}

// Locates the rarest step first. Each of the others is only looked for in the windows where those
// before it can still make a match. Returns none if there are no such windows.
fn locate_wanted(source: Block, query: Query, edit visited: Windows) -> List<Marks>? {
  proved require not source.possessions.has_long_possession
    and visits_matches(visited, source, query)
  claim visits_matches(visited, source, query)
  claim if result is some(located) {
    marks_each(located, source, query.wanted, visited)
  } else {
    has_no_match(source, query)
  }

  steps = by_rarity(source, query.wanted) else {
    proof cannot_match(source, query)
    return none
  }

  // `located` is in the order of `wanted`, and `positions` says where each of them is in that.
  var located = List<Marks>(), positions = List<Int>()
  for done, choices in steps {
    // No match has been lost, and each position of the steps so far has its marks.
    invariant visits_matches(visited, source, query)
      and are_located(located, positions, source, query.wanted, visited)
      and every position, other in query.wanted {
        positions.has(position) == steps[..done].has(other)
      }

    if located.size == 1 {
      proof some_steps_mark_matches(located[0], located, positions, source, query, visited)
      narrow(edit visited, located[0], source, query)
    } else if located.size > 1 {
      ends = leap(source, located, none, visited)
      proof some_steps_mark_matches(ends, located, positions, source, query, visited)
      narrow(edit visited, ends, source, query)
    }

    if visited.batch_count() == 0 { return none }
    marks = landmarks.locate(source, choices, visited)
    for position, other in query.wanted {
      invariant are_located(located, positions, source, query.wanted, visited)
      invariant every at, wanted in query.wanted {
        positions.has(at) == (steps[..done].has(wanted) or (wanted == choices and at < position))
      }

      if other != choices { continue }
      at = positions.partition_point(earlier => earlier < position)
      positions.insert(at, position)
      located.insert(at, marks)
    }
  }

  proof all_positions(positions, query.wanted.size, query.wanted.size)
  located
}

// Returns each of the steps once, with the rarest first, or none if no event meets one of them.
fn by_rarity(source: Block, wanted: [Choices]) -> List<Choices>? {
  claim if result is some(steps) {
    (every choices in wanted { steps.has(choices) }) and every later in 0..steps.size {
      every earlier in 0..later { steps[earlier] != steps[later] }
    }
  } else {
    any choices in wanted { is_absent(source, choices) }
  }

  var counts = List<(Size, Choices)>()
  for done, choices in wanted {
    invariant every earlier in wanted[..done] {
      any known in counts { known.1 == earlier }
    }

    invariant every later in 0..counts.size {
      every earlier in 0..later { counts[earlier].1 != counts[later].1 }
    }

    if counts.any(known => known.1 == choices) { continue }
    count = source.actions.count(ActionSet.of(choices))
    if count == 0 { return none }

    counts.push((count, choices))
  }

  counts.sort_by(known => known.0)
  counts.map(known => known.1)
}

// Marks each event that ends a stretch that meets the steps in order, and has no ruled-out action.
simd fn leap(source: Block, wanted: [Marks], ruled_out: read Marks?, visited: Windows) -> Marks {
  spec course = course_of(source, wanted, ruled_out else no_marks())
  claim has_cursors(result, course, visited, visited.batch_count())

  var ends = Marks.new(visited.total)
  for index in 0..visited.batch_count() {
    batch = visited.batch(index)
    (starts, barred) =
      (source.possessions.starts.load(batch), ruled_out?.load(batch) else rows.zeros)
    var cursors = wanted[0].load(batch)

    for step, next in wanted[1..] {
      // Each pass makes one of the course's leaps.
      invariant course.is_at(cursors, batch, step)

      made = Leap.of(cursors, next.load(batch), starts, barred)
      cursors = made.carry(cursors)
      prove every k in 0..lanes { cursors[k] == course.cursors(batch.window(k), step + 1) }
    }

    ends.store(batch, cursors)
  }

  ends
}

// Takes the stretches that are over the query's limit out of `ends`, and returns those that are
// also within `listed_ticks`.
fn check_times(
  source: Block,
  query: Query,
  wanted: [Marks],
  ruled_out: Marks,
  visited: Windows,
  listed_ticks: Int?,
  edit ends: Marks,
) -> Marks {
  spec course = course_of(source, wanted, ruled_out)
  proved require is_ready(course, source, query, visited) and (query.max_ticks else 0) >= 0
  proved require has_ends(ends, source, course, query.team, none, visited)
  claim are_ends(source, query, query.max_ticks, ends) and marks_matches(ends, source, query)
  claim are_ends(source, query, listed_ticks, result)

  proof cursors_are_ends(ends, course, source, query, none, visited)
  if listed_ticks is some(bar) and 0 <= bar < (query.max_ticks else Int.max_value()) {
    limit = query.max_ticks
      else return ends_within(source, query, wanted, ruled_out, visited, ends, [bar]).remove(0)

    // Timing the stretches is the slow part, so it's done once for both.
    var timely = ends_within(source, query, wanted, ruled_out, visited, ends, [limit, bar])
    in_bar = timely.remove(1)
    ends = timely.remove(0)
    return in_bar
  }

  if query.max_ticks is some(limit) {
    ends = ends_within(source, query, wanted, ruled_out, visited, ends, [limit]).remove(0)
  }

  // Either no match is listed, or every one is.
  if listed_ticks is some(bar) and bar < 0 {
    proof none_are_negative(source, query)
    return Marks.new(0)
  }

  proof ends_ignore_limit(source, query, listed_ticks, ends)
  ends
}

// For each number of ticks, marks those of the ends whose stretches take no more. The first number
// has to be the greatest.
simd fn ends_within(
  source: Block,
  _query: Query,
  wanted: [Marks],
  ruled_out: Marks,
  visited: Windows,
  ends: Marks,
  ticks: [Int],
) -> List<Marks> {
  require visited.total == source.window_count()
  proved require is_ready(course_of(source, wanted, ruled_out), source, _query, visited)
  proved require has_ends(
    ends,
    source,
    course_of(source, wanted, ruled_out),
    _query.team,
    none,
    visited,
  )
  proved require every most in ticks { most >= 0 and is_as_strict(most, _query.max_ticks) }
  claim result.size == ticks.size
  claim every which, kept in result {
    are_ends(source, _query, ticks[which], kept)
      and (_query.max_ticks != ticks[which] or marks_matches(kept, source, _query))
  }

  course: ProofOnly<Course> = proof_only(course_of(source, wanted, ruled_out))
  bounds = ticks.map(most => Bound.of(most, source.clock.planes.size))
  var timely = ticks.map(_ => Marks.new(visited.total)), watch = Stopwatch.new(bounds[0])
  var leaps = List.filled(wanted.size - 1, Leap { through: rows.zeros, targets: rows.zeros })
  for index in 0..visited.batch_count() {
    invariant every which, kept in timely {
      has_timely_ends(kept, ends, source, course, ticks[which], visited, index)
    }

    batch = visited.batch(index)
    firsts = make_leaps(edit leaps, source, wanted, ruled_out, batch)
    watch.time(source.clock, batch, firsts, leaps, course)
    candidates = ends.load(batch)
    for which, bound in bounds {
      invariant every at, kept in timely {
        has_timely_ends(kept, ends, source, course, ticks[at], visited, index + Int(at < which))
      }

      row = watch.within(bound, proof_only(source.clock), proof_only(batch), course)
      timely[which].store(batch, row_of(k => row[k] & candidates[k]))
      prove has_timely_ends(timely[which], ends, source, course, ticks[which], visited, index + 1)
    }
  }

  proof all_timely_ends_are_ends(timely, ends, course, source, _query, ticks, visited)
  timely
}

// Works out each leap in a batch's windows, and returns the cursors that make the first.
inline fn make_leaps(
  edit leaps: [Leap],
  source: Block,
  wanted: [Marks],
  ruled_out: Marks,
  batch: Batch,
) -> Row {
  spec course = course_of(source, wanted, ruled_out)
  proved require leaps.size == wanted.size - 1
  claim course.is_run_by(result, leaps, batch)

  (starts, barred) = (source.possessions.starts.load(batch), ruled_out.load(batch))
  firsts = wanted[0].load(batch)
  prove every k in 0..lanes { firsts[k] == course.cursors(batch.window(k), 0) }

  var cursors = copy firsts
  for step, next in wanted[1..] {
    // The leaps so far are the course's.
    invariant course.is_at(cursors, batch, step)
      and every done in 0..step { course.takes(leaps[done], batch, done) }

    made = Leap.of(cursors, next.load(batch), starts, barred)
    leaps[step] = made
    cursors = made.carry(cursors)
    prove every k in 0..lanes { cursors[k] == course.cursors(batch.window(k), step + 1) }
  }

  firsts
}

// Counts the possessions that have a mark in `ends`, and adds up their points.
pub simd fn tally(source: Block, query: ProofOnly<Query>, ends: Marks, visited: Windows) -> Tally {
  proved require not source.possessions.has_long_possession
  proved require are_ends(source, query, none, ends) and visits_matches(visited, source, query)
  claim result.possessions == matched_count(source, query, source.possessions.count)
  claim result.points == matched_points(source, query, source.possessions.count)

  spec amounts = matched_by_window(source, query, visited.total)
  proof unvisited_windows_are_unmatched(source, query, ends, visited)
  proof visits_add_up(visited, amounts)

  var matched = Marks.new(visited.total), possessions = rows.zeros
  for index in 0..visited.batch_count() {
    invariant rows.total(possessions) == sums.picked_sum(amounts, visited.order(), lanes * index)
    invariant every k in 0..lanes { possessions[k] <= 64 * index }
    invariant has_matched_events(matched, source, query, visited, index)

    batch = visited.batch(index)
    (starts, marked) = (source.possessions.starts.load(batch), ends.load(batch))
    openings = row_of(k => spread_back(marked[k], starts[k]) & starts[k])
    counts = row_of(k => u64(openings[k].count_ones()))
    events = row_of(k => spread_on(openings[k], starts[k]))
    proof batch_is_tallied(counts, events, source, query, ends, batch)
    proof batch_adds_up(visited, amounts, index, counts)
    possessions = rows.add(possessions, counts)
    matched.store(batch, events)
  }

  proof marked_points_are_matched(matched, source, query, source.slot_count())
  Tally { possessions: Int(possessions.sum()), points: source.actions.points_of(matched, visited) }
}

// Also marks the events before each mark, back to the start of its possession.
inline fn spread_back(marks: u64, starts: u64) -> u64 {
  claim is_spread_back(result, marks, starts) and (marks != 0 or result == 0) by bits

  var spread = marks, is_open = ~starts
  for round in 0..6 {
    spread |= (spread & is_open) >> (1 << round)
    is_open &= is_open <<% (1 << round)
  }

  spread
}
