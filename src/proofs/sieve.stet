// Why the cursors that survive their leaps mark the ends of the matches.
part of sieve

spec fn course_of(source: Block, wanted: [Marks], ruled_out: Marks) -> Course {
  Course { wanted, starts: source.possessions.starts, ruled_out }
}

// The first few batches have the course's last cursors, and no other window has any.
spec fn has_cursors(ends: Marks, course: Course, visited: Windows, batch_count: Int) -> Bool {
  ends.words.size == visited.total and every window in 0..visited.total {
    ends.at(window)
      == if visited.reaches(window, batch_count) {
        course.cursors(window, course.wanted.size - 1)
      } else {
        0
      }
  }
}

// The first few batches have those of the ends that are within `ticks`, and no other window has
// any.
spec fn has_timely_ends(
  kept: Marks,
  ends: Marks,
  source: Block,
  course: Course,
  ticks: Int,
  visited: Windows,
  batch_count: Int,
) -> Bool {
  kept.words.size == visited.total and every window in 0..visited.total {
    if visited.reaches(window, batch_count) {
      not course.ends_on_events(window) or every bit in 0..64 {
        has_bit(kept.at(window), bit)
          == (has_bit(ends.at(window), bit)
            and course.ends_within(source.clock, ticks, window, bit))
      }
    } else {
      kept.at(window) == 0
    }
  }
}

// The windows that are visited have the course's ends that are the team's and are within the limit,
// and no others do.
spec fn has_ends(
  ends: Marks,
  source: Block,
  course: Course,
  only: Team?,
  limit: Int?,
  visited: Windows,
) -> Bool {
  step = course.wanted.size - 1
  ends.words.size == visited.total and every window in 0..visited.total {
    every bit in 0..64 {
      has_bit(ends.at(window), bit)
        == (visited.visits(window)
          and has_bit(course.cursors(window, step), bit)
          and is_searched(source, only, source.possession_of(64 * window + bit))
          and is_within(
            source,
            limit,
            64 * window + course.origin(window, step, bit),
            64 * window + bit,
          ))
    }
  }
}

// The course's marks are those of these steps and ruled-out actions, in the windows that are
// visited.
spec fn is_laid_out(
  course: Course,
  source: Block,
  wanted: [Choices],
  ruled_out: [Action],
  visited: Windows,
) -> Bool {
  not source.possessions.has_long_possession
    and wanted.size > 0
    and 64 * visited.total == source.slot_count()
    and identical(course.starts, source.possessions.starts)
    and marks_each(course.wanted, source, wanted, visited)
    and marks_any(course.ruled_out, source, ruled_out, visited)
}

proof fn cursor_meets_steps(
  course: Course,
  source: Block,
  wanted: [Choices],
  ruled_out: [Action],
  visited: Windows,
  window: Int,
  step: Int,
  bit: Int,
) {
  require is_laid_out(course, source, wanted, ruled_out, visited), 0 <= window < visited.total
  require 0 <= step < wanted.size, has_bit(course.cursors(window, step), bit)
  decreases step

  spec (first, last) = (64 * window + course.origin(window, step, bit), 64 * window + bit)
  claim has_in_order(source, wanted, step + 1, first, last)
  claim if visited.visits(window) and are_apart(wanted, ruled_out) {
    every slot in first..last + 1 { not source.is_one_of(ruled_out, slot) }
  }

  cursor_is_clear(course, window, step, bit)
  prove course.wanted[step].has(last) and source.is_one_of(wanted[step], last)
  if step > 0 {
    spec before = departure(course.through(window, step - 1), bit)
    cursor_lands(course, window, step - 1, bit)
    cursor_meets_steps(course, source, wanted, ruled_out, visited, window, step - 1, before)
    prove every slot in 64 * window + before + 1..last { not course.ruled_out.has(slot) }
  }
}

proof fn stretch_has_cursor(
  course: Course,
  source: Block,
  wanted: [Choices],
  ruled_out: [Action],
  visited: Windows,
  count: Int,
  first: Int,
  last: Int,
) {
  spec window = last / 64

  require is_laid_out(course, source, wanted, ruled_out, visited), visited.visits(window)
  require has_in_order(source, wanted, count, first, last)
  require source.possession_of(first) == source.possession_of(last)
  require every slot in first..last + 1 { not source.is_one_of(ruled_out, slot) }
  decreases count

  spec cursor = course.last_cursor(window, count - 1, last % 64)
  claim cursor >= 0 and 64 * window + course.origin(window, count - 1, cursor) >= first

  matching.short_possessions_fit(source, first, last)
  prove course.wanted[count - 1].has(last)
  if count == 1 {
    // Each event that meets the first step has a cursor.
    course_begins(course, window)
  } else {
    spec before = matching.step_back(source, wanted, count, first, last)
    spec from = course.last_cursor(window, count - 2, before % 64)
    matching.possessions_are_unbroken(source, first, before, last)
    stretch_has_cursor(course, source, wanted, ruled_out, visited, count - 1, first, before)
    prove every bit in from + 1..last % 64 + 1 {
      not has_bit(course.ruled_out.at(window), bit)
    } by {
      prove not course.ruled_out.has(64 * window + bit)
    }

    some_cursor_lands(course, window, count - 2, from, last % 64)
    origins_keep_order(
      course,
      window,
      count - 2,
      from,
      departure(course.through(window, count - 2), cursor),
    )
  }
}

// The course is the query's, and every match is in a window that's visited.
spec fn is_ready(course: Course, source: Block, query: Query, visited: Windows) -> Bool {
  is_laid_out(course, source, query.wanted, query.ruled_out, visited)
    and are_apart(query.wanted, query.ruled_out)
    and visits_matches(visited, source, query)
}

// One limit allows nothing that the other doesn't.
spec fn is_as_strict(limit: Int?, other: Int?) -> Bool {
  other is not some(most) or (limit is some(ticks) and ticks <= most)
}

proof fn end_is_a_match(
  ends: Marks,
  course: Course,
  source: Block,
  query: Query,
  limit: Int?,
  visited: Windows,
  last: Int,
) {
  require is_ready(course, source, query, visited),
    has_ends(ends, source, course, query.team, limit, visited)
  require is_as_strict(limit, query.max_ticks), ends.has(last)
  claim ends_a_match(source, query, limit, last)

  spec (window, bit, step) = (last / 64, last % 64, query.wanted.size - 1)
  spec first = 64 * window + course.origin(window, step, bit)
  cursor_meets_steps(course, source, query.wanted, query.ruled_out, visited, window, step, bit)
  cursor_is_clear(course, window, step, bit)

  possession_bits.begun_grows(source.possessions.starts, first + 1, last + 1)
  matching.inner_stretch_matches(
    source,
    query,
    first,
    last,
    latest_start(source, query.wanted, last),
    last,
  )
}

proof fn match_holds_an_end(
  ends: Marks,
  course: Course,
  source: Block,
  query: Query,
  limit: Int?,
  visited: Windows,
  first: Int,
  last: Int,
) {
  require is_ready(course, source, query, visited),
    has_ends(ends, source, course, query.team, limit, visited)
  require is_match(source, query, first, last), is_within(source, limit, first, last)
  claim holds_an_end(source, query.wanted, ends, first, last) and ends.at(last / 64) != 0

  spec (window, step) = (last / 64, query.wanted.size - 1)
  spec bit = course.last_cursor(window, step, last % 64)
  matching.matches_make_sense(source, query, first, last)
  stretch_has_cursor(course, source, query.wanted, query.ruled_out, visited, step + 1, first, last)
  cursor_meets_steps(course, source, query.wanted, query.ruled_out, visited, window, step, bit)
  matching.inner_stretch_matches(
    source,
    query,
    first,
    last,
    64 * window + course.origin(window, step, bit),
    64 * window + bit,
  )
  prove has_bit(ends.at(window), bit) and ends.has(64 * window + bit)
}

proof fn cursors_are_ends(
  ends: Marks,
  course: Course,
  source: Block,
  query: Query,
  limit: Int?,
  visited: Windows,
) {
  require is_ready(course, source, query, visited),
    has_ends(ends, source, course, query.team, limit, visited)
  claim if is_as_strict(limit, query.max_ticks) { are_ends(source, query, limit, ends) }
  claim if is_as_strict(query.max_ticks, limit) { marks_matches(ends, source, query) }

  prove every last in 0..64 * ends.words.size {
    if is_as_strict(limit, query.max_ticks) and ends.has(last) {
      ends_a_match(source, query, limit, last)
    }
  } by {
    end_is_a_match(ends, course, source, query, limit, visited, last)
  }

  prove every last in 0..source.slot_count() {
    every first in 0..last + 1 {
      if is_match(source, query, first, last) and is_within(source, limit, first, last) {
        holds_an_end(source, query.wanted, ends, first, last) and ends.at(last / 64) != 0
      }
    }
  } by {
    match_holds_an_end(ends, course, source, query, limit, visited, first, last)
  }
}

// Each window that has a match has a mark.
spec fn marks_matches(marks: Marks, source: Block, query: Query) -> Bool {
  every last in 0..source.slot_count() {
    every first in 0..last + 1 {
      if is_match(source, query, first, last) { marks.at(last / 64) != 0 }
    }
  }
}

proof fn timely_ends_are_ends(
  kept: Marks,
  ends: Marks,
  course: Course,
  source: Block,
  query: Query,
  ticks: Int,
  visited: Windows,
) {
  require is_ready(course, source, query, visited), ticks <= Int.max_value(), ticks >= 0
  require has_ends(ends, source, course, query.team, none, visited)
  require has_timely_ends(kept, ends, source, course, ticks, visited, visited.batch_count())
  claim has_ends(kept, source, course, query.team, ticks, visited)

  spec step = query.wanted.size - 1
  prove every window in 0..visited.total {
    every bit in 0..64 {
      if has_bit(course.cursors(window, step), bit) { source.has_event(64 * window + bit) }
    }
  } by {
    cursor_meets_steps(course, source, query.wanted, query.ruled_out, visited, window, step, bit)
  }

  prove every window in 0..visited.total { course.ends_on_events(window) }
}

proof fn all_timely_ends_are_ends(
  timely: [Marks],
  ends: Marks,
  course: Course,
  source: Block,
  query: Query,
  ticks: [Int],
  visited: Windows,
) {
  require is_ready(course, source, query, visited), timely.size == ticks.size
  require has_ends(ends, source, course, query.team, none, visited)
  require every most in ticks {
    0 <= most <= Int.max_value() and is_as_strict(most, query.max_ticks)
  }

  require every which, kept in timely {
    has_timely_ends(kept, ends, source, course, ticks[which], visited, visited.batch_count())
  }

  claim every which, kept in timely {
    are_ends(source, query, ticks[which], kept)
      and (query.max_ticks != ticks[which] or marks_matches(kept, source, query))
  } by {
    timely_ends_are_ends(kept, ends, course, source, query, ticks[which], visited)
    cursors_are_ends(kept, course, source, query, ticks[which], visited)
  }
}

// A limit that no match is over makes no difference.
proof fn ends_ignore_limit(source: Block, query: Query, limit: Int?, ends: Marks) {
  require are_ends(source, query, query.max_ticks, ends)
  require limit is not some(ticks) or ticks >= (query.max_ticks else Int.max_value())
  claim are_ends(source, query, limit, ends)

  prove every last in 0..64 * ends.words.size {
    if ends.has(last) { ends_a_match(source, query, limit, last) }
  } by {
    matching.matches_make_sense(source, query, latest_start(source, query.wanted, last), last)
  }
}

proof fn none_are_negative(source: Block, query: Query) {
  claim every last in 0..source.slot_count() {
    every first in 0..last + 1 {
      if is_match(source, query, first, last) {
        source.tick_of(last) >= source.tick_of(first) and last < source.slot_count() - 64
      }
    }
  } by {
    matching.matches_make_sense(source, query, first, last)
  }
}

// `own` has the events of the query's team, and is none just if it has no team.
spec fn marks_own(own: Marks?, source: Block, query: Query) -> Bool {
  if query.team is some(only) {
    own is not none and marks_team(own, source, only)
  } else {
    own is none
  }
}

// `kept` has those of the ends that `own` has.
spec fn are_kept(kept: Marks, ends: Marks, own: Marks?) -> Bool {
  kept.words.size == ends.words.size and every window in 0..ends.words.size {
    kept.at(window)
      == if own is some(marks) { ends.at(window) & marks.at(window) } else { ends.at(window) }
  }
}

proof fn kept_ends_are_own(
  kept: Marks,
  ends: Marks,
  own: Marks?,
  course: Course,
  source: Block,
  query: Query,
  visited: Windows,
) {
  require is_ready(course, source, query, visited),
    has_ends(ends, source, course, none, none, visited)
  require marks_own(own, source, query), are_kept(kept, ends, own)
  claim has_ends(kept, source, course, query.team, none, visited)
  claim marks_matches(kept, source, query)

  spec step = query.wanted.size - 1
  prove every window in 0..visited.total {
    every bit in 0..64 {
      slot = 64 * window + bit
      has_bit(kept.at(window), bit)
        == (has_bit(ends.at(window), bit)
          and is_searched(source, query.team, source.possession_of(slot)))
    }
  } by {
    if has_bit(ends.at(window), bit) and own is some(marks) {
      cursor_meets_steps(course, source, query.wanted, query.ruled_out, visited, window, step, bit)
    }
  }

  cursors_are_ends(kept, course, source, query, none, visited)
}

// No window that has a mark has been left out.
spec fn keeps_marked(visited: Windows, earlier: Windows, marks: Marks) -> Bool {
  every window in 0..earlier.total {
    if earlier.visits(window) and marks.at(window) != 0 { visited.visits(window) }
  }
}

proof fn narrowing_keeps_ends(
  ends: Marks,
  course: Course,
  source: Block,
  query: Query,
  earlier: Windows,
  visited: Windows,
) {
  require is_ready(course, source, query, earlier),
    has_ends(ends, source, course, query.team, none, earlier)
  require is_narrower(visited, earlier, source), keeps_marked(visited, earlier, ends)
  claim has_ends(ends, source, course, query.team, none, visited)

  spec step = query.wanted.size - 1
  prove every window in 0..visited.total {
    every bit in 0..64 {
      if has_bit(course.cursors(window, step), bit) and visited.visits(window) {
        earlier.visits(window)
      }
    }
  } by {
    cursor_meets_steps(course, source, query.wanted, query.ruled_out, earlier, window, step, bit)
    prove source.has_event(64 * window + bit)
  }
}
