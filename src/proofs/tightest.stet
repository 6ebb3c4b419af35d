// Why choosing among the marked ends gives each possession's tightest match, just once.
part of search

// `chosen` has a stretch for each possession among the first `done` ends, in order. It's the
// tightest of those that end there.
spec fn are_chosen(
  chosen: [(Int, Int)],
  source: Block,
  wanted: [Choices],
  ends: [Size],
  done: Int,
) -> Bool {
  0 <= done <= ends.size
    and (every (first, last) in chosen {
      first == latest_start(source, wanted, last) and any at in 0..done { ends[at] == last }
    })
    and (every later in 0..chosen.size {
      every earlier in 0..later {
        source.possession_of(chosen[earlier].1) < source.possession_of(chosen[later].1)
      }
    })
    and every at in 0..done {
      any stretch in chosen { stands_in_for(stretch, source, wanted, ends[at]) }
    }
}

// The stretch is in the same possession as any that ends at `last`, and is as tight.
spec fn stands_in_for(stretch: (Int, Int), source: Block, wanted: [Choices], last: Int) -> Bool {
  source.possession_of(stretch.1) == source.possession_of(last)
    and is_as_tight(source, stretch, (latest_start(source, wanted, last), last))
}

// These are the possession's number and the looseness of the last stretch that's been chosen.
spec fn is_last_chosen(
  number: Int,
  looseness: (Int, Int),
  best: [(Int, Int)],
  count: Int,
  source: Block,
) -> Bool {
  if count == 0 { return number == -1 }
  (first, last) = best.get(count) else return false
  number == source.first_possession + source.possession_of(last)
    and looseness
      == (source.tick_of(last) - source.tick_of(first), matching.events_after_first(first, last))
}

// What's chosen after one more end.
spec fn with_end(chosen: [(Int, Int)], source: Block, stretch: (Int, Int)) -> [(Int, Int)] {
  rival = chosen.last() else return [stretch]
  if source.possession_of(rival.1) != source.possession_of(stretch.1) { return chosen + [stretch] }
  if is_as_tight(source, rival, stretch) { chosen } else { chosen[..chosen.size - 1] + [stretch] }
}

proof fn chooses_once_more(
  chosen: [(Int, Int)],
  source: Block,
  wanted: [Choices],
  ends: [Size],
  done: Int,
) {
  require are_chosen(chosen, source, wanted, ends, done), done < ends.size
  require every at in 0..done { ends[at] < ends[done] }

  spec stretch = (latest_start(source, wanted, ends[done]), Int(ends[done]))
  claim are_chosen(with_end(chosen, source, stretch), source, wanted, ends, done + 1)
  claim every (_, last) in chosen { last < ends[done] }

  spec next = with_end(chosen, source, stretch)

  prove stands_in_for(next[next.size - 1], source, wanted, ends[done])
}

proof fn match_is_stood_in_for(
  chosen: [(Int, Int)],
  slots: [Size],
  ends: Marks,
  source: Block,
  query: Query,
  limit: Int?,
  first: Int,
  last: Int,
) {
  require are_chosen(chosen, source, query.wanted, slots, slots.size),
    are_ends(source, query, limit, ends)
  require every slot in 0..64 * ends.words.size {
    if ends.has(slot) { slots.has(slot) }
  }

  require is_match(source, query, first, last), is_within(source, limit, first, last)

  spec is_beaten = any stretch in chosen {
    source.possession_of(stretch.1) == source.possession_of(last)
      and is_as_tight(source, stretch, (first, last))
  }

  claim is_beaten

  matching.matches_make_sense(source, query, first, last)
  prove every end in first..last + 1 {
    if ends.has(end) and latest_start(source, query.wanted, end) >= first { is_beaten }
  } by {
    matching.inner_stretch_matches(
      source,
      query,
      first,
      last,
      latest_start(source, query.wanted, end),
      end,
    )
    prove any stretch in chosen { stands_in_for(stretch, source, query.wanted, end) }
  }
}

proof fn chosen_are_tightest(
  chosen: [(Int, Int)],
  slots: [Size],
  ends: Marks,
  source: Block,
  query: Query,
  limit: Int?,
) {
  require are_chosen(chosen, source, query.wanted, slots, slots.size),
    are_ends(source, query, limit, ends)
  require every slot in slots { ends.has(slot) }
  require every slot in 0..64 * ends.words.size {
    if ends.has(slot) { slots.has(slot) }
  }

  claim every (first, last) in chosen { ends.has(last) and is_tightest(source, query, first, last) }
  claim every last in 0..source.slot_count() {
    every first in 0..last + 1 {
      if is_match(source, query, first, last) and is_within(source, limit, first, last) {
        any stretch in chosen {
          source.possession_of(stretch.1) == source.possession_of(last)
        }
      }
    }
  } by {
    match_is_stood_in_for(chosen, slots, ends, source, query, limit, first, last)
  }

  prove every (_, last) in chosen { ends.has(last) and ends_a_match(source, query, limit, last) }
  prove every index in 0..chosen.size {
    every end in 0..source.slot_count() {
      every start in 0..end + 1 {
        if is_match(source, query, start, end)
            and source.possession_of(end) == source.possession_of(chosen[index].1) {
          is_as_tight(source, chosen[index], (start, end))
        }
      }
    }
  } by {
    if is_within(source, limit, start, end) {
      match_is_stood_in_for(chosen, slots, ends, source, query, limit, start, end)
    }
  }
}

// The first `count` matches are those of the possessions before `end`.
proof fn first_matches_add_up(matches: [Match], source: Block, query: Query, count: Int, end: Int) {
  require lists_matches(matches, source, query, none), 0 <= count <= matches.size, end >= 0
  require every at in 0..matches.size {
    (at < count) == (source.possession_of(matches[at].stretch.last) < end)
  }

  decreases end
  claim matched_count(source, query, end) == count
  claim matched_points(source, query, end) == matches[..count].sum(found => found.points)

  if count > 0 {
    spec stretch = matches[count - 1].stretch
    matching.matches_make_sense(source, query, stretch.first, stretch.last)
  }

  if count > 0 and source.possession_of(matches[count - 1].stretch.last) == end - 1 {
    first_matches_add_up(matches, source, query, count - 1, end - 1)
  } else if end > 0 {
    first_matches_add_up(matches, source, query, count, end - 1)
    unfold is_matched(source, query, end - 1)
  }
}

// A list of every possession's match has the block's totals.
pub proof fn matches_add_up(matches: [Match], source: Block, query: Query) {
  require lists_matches(matches, source, query, none)
  claim matched_count(source, query, source.possessions.count) == matches.size
  claim matched_points(source, query, source.possessions.count)
    == matches.sum(found => found.points)

  prove every found in matches {
    source.possession_of(found.stretch.last) < source.possessions.count
  } by {
    matching.matches_make_sense(source, query, found.stretch.first, found.stretch.last)
  }

  first_matches_add_up(matches, source, query, matches.size, source.possessions.count)
}
