// Why no match is lost when the windows are narrowed by just some of the steps.
part of sieve

// Where one of the steps is met, in a stretch that meets them in order.
spec fn place_of(
  source: Block,
  wanted: [Choices],
  count: Int,
  first: Int,
  last: Int,
  step: Int,
) -> Int {
  decreases count
  claim if 0 <= step < count and has_in_order(source, wanted, count, first, last) {
    first <= result <= last and source.is_one_of(wanted[step], result)
  }

  if count <= 1 or step >= count - 1 { return last }
  place_of(
    source,
    wanted,
    count - 1,
    first,
    matching.step_back(source, wanted, count, first, last),
    step,
  )
}

proof fn places_are_in_order(
  source: Block,
  wanted: [Choices],
  count: Int,
  first: Int,
  last: Int,
  step: Int,
  later: Int,
) {
  require has_in_order(source, wanted, count, first, last), 0 <= step < later < count
  decreases count
  claim place_of(source, wanted, count, first, last, step)
    < place_of(source, wanted, count, first, last, later)

  if later < count - 1 {
    places_are_in_order(
      source,
      wanted,
      count - 1,
      first,
      matching.step_back(source, wanted, count, first, last),
      step,
      later,
    )
  }
}

// The positions are in order, and each is that of a step.
spec fn are_positions(positions: [Int], size: Int) -> Bool {
  (every position in positions { 0 <= position < size }) and every later in 0..positions.size {
    every earlier in 0..later { positions[earlier] < positions[later] }
  }
}

spec fn steps_at(wanted: [Choices], positions: [Int]) -> [Choices] {
  positions.map(position => wanted.get(position) else [])
}

proof fn some_are_in_order(
  source: Block,
  wanted: [Choices],
  positions: [Int],
  count: Int,
  first: Int,
  last: Int,
) {
  require has_in_order(source, wanted, wanted.size, first, last)
  require are_positions(positions, wanted.size), 1 <= count <= positions.size
  decreases count

  spec start = place_of(source, wanted, wanted.size, first, last, positions[0])
  spec end = place_of(source, wanted, wanted.size, first, last, positions[count - 1])
  claim has_in_order(source, steps_at(wanted, positions), count, start, end)

  if count > 1 {
    some_are_in_order(source, wanted, positions, count - 1, first, last)
    places_are_in_order(
      source,
      wanted,
      wanted.size,
      first,
      last,
      positions[count - 2],
      positions[count - 1],
    )
  }
}

// `located` has the marks of the steps at these positions.
spec fn are_located(
  located: [Marks],
  positions: [Int],
  source: Block,
  wanted: [Choices],
  visited: Windows,
) -> Bool {
  are_positions(positions, wanted.size)
    and located.size == positions.size
    and every at in 0..positions.size {
      marks_any(located[at], source, wanted[positions[at]], visited)
    }
}

proof fn match_has_cursor(
  located: [Marks],
  positions: [Int],
  source: Block,
  query: Query,
  visited: Windows,
  first: Int,
  last: Int,
) {
  spec course = course_of(source, located, no_marks())

  require not source.possessions.has_long_possession, 64 * visited.total == source.slot_count()
  require are_located(located, positions, source, query.wanted, visited), positions.size > 0
  require is_match(source, query, first, last), visited.visits(last / 64)

  claim course.cursors(last / 64, located.size - 1) != 0

  spec steps = steps_at(query.wanted, positions)
  spec start = place_of(source, query.wanted, query.wanted.size, first, last, positions[0])
  spec end =
    place_of(source, query.wanted, query.wanted.size, first, last, positions[positions.size - 1])
  some_are_in_order(source, query.wanted, positions, positions.size, first, last)
  matching.short_possessions_fit(source, first, last)
  matching.possessions_are_unbroken(source, first, start, last)
  matching.possessions_are_unbroken(source, first, end, last)
  stretch_has_cursor(course, source, steps, [], visited, positions.size, start, end)
}

spec fn no_marks() -> Marks { Marks { words: [] } }

proof fn some_steps_mark_matches(
  marks: Marks,
  located: [Marks],
  positions: [Int],
  source: Block,
  query: Query,
  visited: Windows,
) {
  spec course = course_of(source, located, no_marks())

  require not source.possessions.has_long_possession, 64 * visited.total == source.slot_count()
  require are_located(located, positions, source, query.wanted, visited), positions.size > 0
  require visits_matches(visited, source, query)
  require (located.size == 1 and identical(marks, located[0]))
    or has_cursors(marks, course, visited, visited.batch_count())

  claim marks_matches(marks, source, query)

  prove every last in 0..source.slot_count() {
    every first in 0..last + 1 {
      if is_match(source, query, first, last) { marks.at(last / 64) != 0 }
    }
  } by {
    match_has_cursor(located, positions, source, query, visited, first, last)
  }
}

proof fn all_positions(positions: [Int], size: Int, count: Int) {
  require are_positions(positions, size), every position in 0..size { positions.has(position) }
  require 0 <= count <= size
  decreases count
  claim count <= positions.size and every at in 0..count { positions[at] == at }
  claim if count == size { positions.size == size }

  if count > 0 { all_positions(positions, size, count - 1) }
}

// Why a query may have no match at all.
proof fn cannot_match(source: Block, query: Query) {
  require not source.possessions.has_long_possession
  require query.wanted.size > window_capacity
    or (any choices in query.wanted { is_absent(source, choices) })
    or (query.max_ticks is some(limit) and limit < 0)
  claim has_no_match(source, query)

  prove every last in 0..source.slot_count() {
    every first in 0..last + 1 { not is_match(source, query, first, last) }
  } by {
    matching.matches_make_sense(source, query, first, last)
    matching.short_possessions_fit(source, first, last)
    matching.stretch_has_room(source, query.wanted, query.wanted.size, first, last)
  }
}

spec fn is_absent(source: Block, choices: [Action]) -> Bool {
  every slot in 0..source.slot_count() { not source.is_one_of(choices, slot) }
}
