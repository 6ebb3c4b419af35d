// Why the leads are enough to find every match that's to be listed.
part of block_search

// Every match that beats the bar is within the limit.
spec fn lets_through(limit: Int?, source: Block, query: Query, bar: Looseness?) -> Bool {
  every last in 0..source.slot_count() {
    every first in 0..last + 1 {
      if is_match(source, query, first, last) and beats(source, first, last, bar) {
        is_within(source, limit, first, last)
      }
    }
  }
}

proof fn each_step_takes_an_event(source: Block, query: Query) {
  claim every last in 0..source.slot_count() {
    every first in 0..last + 1 {
      if is_match(source, query, first, last) {
        events_after_first(first, last) >= query.wanted.size - 1
      }
    }
  } by {
    matching.matches_make_sense(source, query, first, last)
  }
}

proof fn no_lead_beats(leads: Marks, source: Block, query: Query, bar: Looseness?, limit: Int?) {
  require are_ends(source, query, limit, leads), lets_through(limit, source, query, bar)
  require leads.rank(64 * leads.words.size) == 0
  claim is_list_of([], source, query, bar)

  prove every slot in 0..source.slot_count() { not leads.has(slot) } by {
    windows.ranks_grow(leads, slot, 64 * leads.words.size)
  }
}

proof fn lead_possessions_are_visited(
  leads: Marks,
  visited: Windows,
  source: Block,
  query: Query,
  limit: Int?,
) {
  require not source.possessions.has_long_possession, are_ends(source, query, limit, leads)
  require every last in 0..64 * leads.words.size {
    if leads.has(last) { visited.visits(last / 64) }
  }

  claim every last in 0..64 * leads.words.size {
    every other in 0..source.slot_count() {
      if leads.has(last)
          and source.has_event(other)
          and source.possession_of(other) == source.possession_of(last) {
        visited.visits(other / 64)
      }
    }
  } by {
    matching.short_possessions_fit(source, min(other, last), max(other, last))
  }
}
