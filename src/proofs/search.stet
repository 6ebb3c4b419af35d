// Why leaping finds the earliest end and the latest start, and so each possession's tightest match.
part of search

proof fn leaps_back_once(
  source: Block,
  wanted: [Choices],
  count: Int,
  start: Int,
  from: Int,
  to: Int,
  last: Int,
) {
  require 1 <= count < wanted.size, has_in_order(source, wanted, count + 1, start, from)
  require leads_on(source, wanted, count + 1, from, last)
  require to < from, source.is_one_of(wanted[count - 1], to)
  require matching.step_back(source, wanted, count + 1, start, from) <= to
  claim start <= to and (count == 1 or has_in_order(source, wanted, count, start, to))
  claim leads_on(source, wanted, count, to, last)
}

// If the first `count` actions end at `slot`, the rest follow, and end at `last`.
spec fn leads_on(source: Block, wanted: [Choices], count: Int, slot: Int, last: Int) -> Bool {
  every first in 0..slot + 1 {
    if has_in_order(source, wanted, count, first, slot) {
      has_in_order(source, wanted, wanted.size, first, last)
    }
  }
}

// The marks are on just the wanted actions, in the whole of a slot's possession.
spec fn has_wanted_around(marks: [Marks], source: Block, wanted: [Choices], slot: Int) -> Bool {
  marks.size == wanted.size and every step in 0..wanted.size {
    every other in 0..source.slot_count() {
      if marks[step].has(other) {
        source.is_one_of(wanted[step], other)
      } else {
        not source.is_one_of(wanted[step], other)
          or source.possession_of(other) != source.possession_of(slot)
      }
    }
  }
}

proof fn wanted_are_around(places: Landmarks, source: Block, query: Query, slot: Int) {
  require places.are_right(source, query), visits_possession(places.visited, source, slot)
  claim has_wanted_around(places.wanted, source, query.wanted, slot)
}

// No stretch of the first `count` actions that begins at `start` ends before `end`.
spec fn none_end_before(
  source: Block,
  wanted: [Choices],
  count: Int,
  start: Int,
  end: Int,
) -> Bool {
  every last in start..end { not has_in_order(source, wanted, count, start, last) }
}

proof fn leaps_forward_once(
  source: Block,
  wanted: [Choices],
  count: Int,
  start: Int,
  next: Int,
  end: Int,
) {
  require 0 <= count < wanted.size,
    if count == 0 { next == start } else { none_end_before(source, wanted, count, start, next - 1) }
  require every slot in next..end { not source.is_one_of(wanted[count], slot) }
  claim none_end_before(source, wanted, count + 1, start, end)
}

proof fn none_end_later(
  source: Block,
  wanted: [Choices],
  count: Int,
  later: Int,
  start: Int,
  end: Int,
) {
  require 1 <= count <= later, none_end_before(source, wanted, count, start, end)
  decreases later
  claim none_end_before(source, wanted, later, start, end)

  if count < later { none_end_later(source, wanted, count, later - 1, start, end) }
}

// Each match that begins at this slot holds a marked end.
spec fn has_ends_from(ends: Marks, source: Block, query: Query, first: Int) -> Bool {
  every last in first..source.slot_count() {
    if is_match(source, query, first, last) {
      holds_an_end(source, query.wanted, ends, first, last)
    }
  }
}

// A stretch of several actions could as well begin at an earlier event that has the first of them.
proof fn can_start_earlier(
  source: Block,
  wanted: [Choices],
  count: Int,
  start: Int,
  first: Int,
  last: Int,
) {
  require count > 1, has_in_order(source, wanted, count, first, last)
  require start <= first, source.is_one_of(wanted[0], start)
  decreases count
  claim has_in_order(source, wanted, count, start, last)

  spec before = matching.step_back(source, wanted, count, first, last)
  if count > 2 {
    can_start_earlier(source, wanted, count - 1, start, first, before)
  } else {
    prove has_in_order(source, wanted, 1, start, start)
  }
}

proof fn earliest_end_decides(ends: Marks, source: Block, query: Query, start: Int, end: Int) {
  spec size = query.wanted.size
  spec latest = latest_start(source, query.wanted, end)

  require has_in_order(source, query.wanted, size, start, end)
  require none_end_before(source, query.wanted, size, start, end)
  require ends.has(end) or not ends_a_match(source, query, none, end)

  claim every first in start..latest + 1 { has_ends_from(ends, source, query, first) }

  prove every first in start..latest + 1 {
    every last in first..source.slot_count() {
      if is_match(source, query, first, last) {
        holds_an_end(source, query.wanted, ends, first, last)
      }
    }
  } by {
    if size > 1 {
      can_start_earlier(source, query.wanted, size, start, first, last)
    }

    matching.inner_stretch_matches(source, query, first, last, latest, end)
  }
}

proof fn later_starts_have_no_end(source: Block, query: Query, possession: Possession, start: Int) {
  spec size = query.wanted.size

  require source.is_possession_at(possession, start), source.is_one_of(query.wanted[0], start)
  require none_end_before(source, query.wanted, size, start, possession.end)

  claim every first in start..possession.end {
    every last in first..source.slot_count() { not is_match(source, query, first, last) }
  }

  prove has_in_order(source, query.wanted, 1, start, start) and size > 1
  prove every first in start..possession.end {
    every last in first..source.slot_count() { not is_match(source, query, first, last) }
  } by {
    can_start_earlier(source, query.wanted, size, start, first, last)
  }
}
