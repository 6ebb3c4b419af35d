// Why leaping finds the earliest end and the latest start, and so each possession's tightest match.
part of search

proof fn leaps_back_once(
  source: Block,
  wanted: [Choices],
  count: Int,
  start: Int,
  from: Int,
  to: Int,
  last: Int,
) {
  require 1 <= count < wanted.size, has_in_order(source, wanted, count + 1, start, from)
  require leads_on(source, wanted, count + 1, from, last)
  require to < from, source.is_one_of(wanted[count - 1], to)
  require matching.step_back(source, wanted, count + 1, start, from) <= to
  claim start <= to and (count == 1 or has_in_order(source, wanted, count, start, to))
  claim leads_on(source, wanted, count, to, last)
}

// If the first `count` steps end at `slot`, the rest follow, and end at `last`.
spec fn leads_on(source: Block, wanted: [Choices], count: Int, slot: Int, last: Int) -> Bool {
  every first in 0..slot + 1 {
    if has_in_order(source, wanted, count, first, slot) {
      has_in_order(source, wanted, wanted.size, first, last)
    }
  }
}

// The marks are on just the events that meet each step, in the whole of a slot's possession.
spec fn has_wanted_around(marks: [Marks], source: Block, wanted: [Choices], slot: Int) -> Bool {
  marks.size == wanted.size and every step in 0..wanted.size {
    every other in 0..source.slot_count() {
      if marks[step].has(other) {
        source.is_one_of(wanted[step], other)
      } else {
        not source.is_one_of(wanted[step], other)
          or source.possession_of(other) != source.possession_of(slot)
      }
    }
  }
}

// The last mark before a step's event is a place for the step before it.
proof fn last_mark_leads_on(
  marks: [Marks],
  source: Block,
  wanted: [Choices],
  step: Int,
  from: Int,
  to: Int,
  last: Int,
) {
  spec start = latest_start(source, wanted, last)

  require start >= 0, source.possession_of(start) == source.possession_of(last)
  require has_wanted_around(marks, source, wanted, last), 0 <= step < wanted.size - 1
  require from <= last, has_in_order(source, wanted, step + 2, start, from)
  require leads_on(source, wanted, step + 2, from, last)
  require 0 <= to < from,
    marks[step].has(to),
    every slot in to + 1..from { not marks[step].has(slot) }

  claim start <= to and source.is_one_of(wanted[step], to)
  claim step == 0 or has_in_order(source, wanted, step + 1, start, to)
  claim leads_on(source, wanted, step + 1, to, last)

  spec before = matching.step_back(source, wanted, step + 2, start, from)
  matching.possessions_are_unbroken(source, start, before, last)
  prove marks[step].has(before)
  leaps_back_once(source, wanted, step + 1, start, from, to, last)
}

proof fn ends_can_leap_back(
  slots: [Size],
  ends: Marks,
  places: Landmarks,
  source: Block,
  query: Query,
  limit: Int?,
) {
  require places.are_right(source, query), are_ends(source, query, limit, ends)
  require every last in slots {
    ends.has(last) and visits_possession(places.visited, source, last)
  }

  claim every last in slots {
    ends_a_match(source, query, none, last)
      and has_wanted_around(places.wanted, source, query.wanted, last)
  }
}

// Leaping back from the end of a stretch stays inside it, and so in its possession.
proof fn can_leap_back(places: Landmarks, source: Block, query: Query, start: Int, last: Int) {
  spec latest = latest_start(source, query.wanted, last)

  require places.are_right(source, query), visits_all(places.visited, source)
  require has_in_order(source, query.wanted, query.wanted.size, start, last)
  require source.possession_of(start) == source.possession_of(last)

  claim start <= latest <= last and source.possession_of(latest) == source.possession_of(last)
  claim has_wanted_around(places.wanted, source, query.wanted, last)

  matching.possessions_are_unbroken(source, start, latest, last)
}

// No stretch of the first `count` steps that begins at `start` ends before `end`.
spec fn none_end_before(
  source: Block,
  wanted: [Choices],
  count: Int,
  start: Int,
  end: Int,
) -> Bool {
  every last in start..end { not has_in_order(source, wanted, count, start, last) }
}

proof fn leaps_forward_once(
  source: Block,
  wanted: [Choices],
  count: Int,
  start: Int,
  next: Int,
  end: Int,
) {
  require 0 <= count < wanted.size,
    if count == 0 { next == start } else { none_end_before(source, wanted, count, start, next - 1) }
  require every slot in next..end { not source.is_one_of(wanted[count], slot) }
  claim none_end_before(source, wanted, count + 1, start, end)
}

proof fn none_end_later(
  source: Block,
  wanted: [Choices],
  count: Int,
  later: Int,
  start: Int,
  end: Int,
) {
  require 1 <= count <= later, none_end_before(source, wanted, count, start, end)
  decreases later
  claim none_end_before(source, wanted, later, start, end)

  if count < later { none_end_later(source, wanted, count, later - 1, start, end) }
}

// From `start`, the first `count` steps are met at the earliest just before `next`.
spec fn has_leapt(source: Block, wanted: [Choices], count: Int, start: Int, next: Int) -> Bool {
  if count == 0 { return next == start }
  has_in_order(source, wanted, count, start, next - 1)
    and none_end_before(source, wanted, count, start, next - 1)
}

proof fn first_mark_is_earliest(
  places: Landmarks,
  source: Block,
  query: Query,
  count: Int,
  start: Int,
  next: Int,
  found: Size?,
  end: Int,
) {
  require places.are_right(source, query), visits_all(places.visited, source)
  require 0 <= count < query.wanted.size,
    0 <= start <= next,
    source.is_one_of(query.wanted[0], start)
  require has_leapt(source, query.wanted, count, start, next)
  require found is not some(slot) or (next <= slot and places.wanted[count].has(slot))
  require every slot in next..(found else end) { not places.wanted[count].has(slot) }
  claim if found is some(slot) {
    has_leapt(source, query.wanted, count + 1, start, slot + 1)
  } else {
    none_end_before(source, query.wanted, query.wanted.size, start, end)
  }

  leaps_forward_once(source, query.wanted, count, start, next, found else end)
  if found is none {
    none_end_later(source, query.wanted, count + 1, query.wanted.size, start, end)
  }
}

// Each match that begins at this slot holds a marked end.
spec fn has_ends_from(ends: Marks, source: Block, query: Query, first: Int) -> Bool {
  every last in first..source.slot_count() {
    if is_match(source, query, first, last) {
      holds_an_end(source, query.wanted, ends, first, last)
    }
  }
}

// Each mark ends a match, and each match that begins before `end` holds a mark.
spec fn is_settled(ends: Marks, source: Block, query: Query, end: Int) -> Bool {
  64 * ends.words.size == source.slot_count()
    and (every last in 0..source.slot_count() {
      if ends.has(last) { ends_a_match(source, query, none, last) }
    })
    and every first in 0..end { has_ends_from(ends, source, query, first) }
}

// `starts` has each event that meets the first step, and no other, in order.
spec fn are_starts(starts: [Size], places: Landmarks, source: Block, query: Query) -> Bool {
  places.are_right(source, query)
    and visits_all(places.visited, source)
    and (every slot in starts { places.wanted[0].has(slot) })
    and (every slot in 0..64 * places.wanted[0].words.size {
      if places.wanted[0].has(slot) { starts.has(slot) }
    })
    and every later in 0..starts.size {
      every earlier in 0..later { starts[earlier] < starts[later] }
    }
}

proof fn no_start_is_skipped(
  ends: Marks,
  starts: [Size],
  places: Landmarks,
  source: Block,
  query: Query,
  unsettled: Int,
  done: Int,
) {
  require are_starts(starts, places, source, query), is_settled(ends, source, query, unsettled)
  require 0 <= done < starts.size, every at in 0..done { starts[at] < unsettled }
  claim source.is_one_of(query.wanted[0], starts[done])
  claim is_settled(ends, source, query, starts[done])

  prove every first in unsettled..starts[done] { not source.is_one_of(query.wanted[0], first) } by {
    prove not starts.has(first) and not places.wanted[0].has(first)
  }
}

proof fn every_start_is_settled(
  ends: Marks,
  starts: [Size],
  places: Landmarks,
  source: Block,
  query: Query,
  unsettled: Int,
) {
  require are_starts(starts, places, source, query), is_settled(ends, source, query, unsettled)
  require every start in starts { start < unsettled }
  claim are_ends(source, query, none, ends)

  prove every first in 0..source.slot_count() {
    if source.is_one_of(query.wanted[0], first) {
      starts.has(first) and has_ends_from(ends, source, query, first)
    }
  } by {
    prove places.wanted[0].has(first)
  }
}

// A stretch of several steps could as well begin at an earlier event that meets the first of them.
proof fn can_start_earlier(
  source: Block,
  wanted: [Choices],
  count: Int,
  start: Int,
  first: Int,
  last: Int,
) {
  require count > 1, has_in_order(source, wanted, count, first, last)
  require start <= first, source.is_one_of(wanted[0], start)
  decreases count
  claim has_in_order(source, wanted, count, start, last)

  spec before = matching.step_back(source, wanted, count, first, last)
  if count > 2 {
    can_start_earlier(source, wanted, count - 1, start, first, before)
  } else {
    prove has_in_order(source, wanted, 1, start, start)
  }
}

proof fn earliest_end_decides(ends: Marks, source: Block, query: Query, start: Int, end: Int) {
  spec size = query.wanted.size
  spec latest = latest_start(source, query.wanted, end)

  require has_in_order(source, query.wanted, size, start, end)
  require none_end_before(source, query.wanted, size, start, end)
  require ends.has(end) or not ends_a_match(source, query, none, end)

  claim every first in start..latest + 1 { has_ends_from(ends, source, query, first) }

  prove every first in start..latest + 1 {
    every last in first..source.slot_count() {
      if is_match(source, query, first, last) {
        holds_an_end(source, query.wanted, ends, first, last)
      }
    }
  } by {
    if size > 1 {
      can_start_earlier(source, query.wanted, size, start, first, last)
    }

    matching.inner_stretch_matches(source, query, first, last, latest, end)
  }
}

proof fn earliest_end_settles(
  ends: Marks,
  before: Marks,
  source: Block,
  query: Query,
  start: Int,
  end: Int,
) {
  require has_in_order(source, query.wanted, query.wanted.size, start, end)
  require none_end_before(source, query.wanted, query.wanted.size, start, end)
  require is_settled(before, source, query, start), ends.words.size == before.words.size
  require every slot in 0..source.slot_count() {
    ends.has(slot) == (before.has(slot) or (slot == end and ends_a_match(source, query, none, end)))
  }

  claim is_settled(ends, source, query, latest_start(source, query.wanted, end) + 1)

  earliest_end_decides(ends, source, query, start, end)
  prove every slot in 0..source.slot_count() {
    if before.has(slot) { ends.has(slot) }
  }
}

proof fn later_starts_have_no_end(source: Block, query: Query, possession: Possession, start: Int) {
  spec size = query.wanted.size

  require source.is_possession_at(possession, start), source.is_one_of(query.wanted[0], start)
  require none_end_before(source, query.wanted, size, start, possession.end)

  claim every first in start..possession.end {
    every last in first..source.slot_count() { not is_match(source, query, first, last) }
  }

  prove has_in_order(source, query.wanted, 1, start, start) and size > 1
  prove every first in start..possession.end {
    every last in first..source.slot_count() { not is_match(source, query, first, last) }
  } by {
    can_start_earlier(source, query.wanted, size, start, first, last)
  }
}
