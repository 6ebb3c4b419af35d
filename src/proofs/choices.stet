// Why a search with choices finds just what the separate searches find between them.
part of matching

// It has one choice from each of the first `count` steps.
spec fn are_picks(picks: [Action], wanted: [Choices], count: Int) -> Bool {
  picks.size == count <= wanted.size and every step in 0..count { wanted[step].has(picks[step]) }
}

spec fn as_steps(picks: [Action]) -> [Choices] { picks.map(action => [action]) }

// The same search, with just the picked action in each step.
spec fn separate(query: Query, picks: [Action]) -> Query {
  require picks.size == query.wanted.size

  Query { ..query, wanted: as_steps(picks) }
}

// A stretch that one of the separate searches would match is a match.
pub proof fn separate_match_is_found(
  source: Block,
  query: Query,
  picks: [Action],
  first: Int,
  last: Int,
) {
  require are_picks(picks, query.wanted, query.wanted.size)
  require is_match(source, separate(query, picks), first, last)
  claim is_match(source, query, first, last)
  claim is_matched(source, query, source.possession_of(last))

  picks_meet_steps(source, query.wanted, picks, picks.size, first, last)
  matches_make_sense(source, query, first, last)
}

// A match is one for the separate search of the actions that it took.
pub proof fn match_is_found_separately(source: Block, query: Query, first: Int, last: Int) {
  spec picks = taken(source, query.wanted, query.wanted.size, first, last)

  require is_match(source, query, first, last)

  claim are_picks(picks, query.wanted, query.wanted.size)
  claim is_match(source, separate(query, picks), first, last)
  claim is_matched(source, separate(query, picks), source.possession_of(last))

  taken_are_in_order(source, query.wanted, picks, picks.size, first, last)
  matches_make_sense(source, separate(query, picks), first, last)
}

// The actions that met the first `count` steps, in a stretch that has them in order.
spec fn taken(source: Block, wanted: [Choices], count: Int, first: Int, last: Int) -> [Action] {
  decreases count
  claim if has_in_order(source, wanted, count, first, last) { are_picks(result, wanted, count) }

  action = source.action_in(last) else return []
  if count <= 1 { return [action] }
  taken(source, wanted, count - 1, first, step_back(source, wanted, count, first, last)) + [action]
}

proof fn picks_meet_steps(
  source: Block,
  wanted: [Choices],
  picks: [Action],
  count: Int,
  first: Int,
  last: Int,
) {
  require are_picks(picks, wanted, wanted.size)
  require has_in_order(source, as_steps(picks), count, first, last)
  decreases count
  claim has_in_order(source, wanted, count, first, last)

  if count > 1 {
    spec before = step_back(source, as_steps(picks), count, first, last)
    picks_meet_steps(source, wanted, picks, count - 1, first, before)
  }
}

proof fn taken_are_in_order(
  source: Block,
  wanted: [Choices],
  picks: [Action],
  count: Int,
  first: Int,
  last: Int,
) {
  require has_in_order(source, wanted, count, first, last), count <= picks.size
  require picks[..count] == taken(source, wanted, count, first, last)
  decreases count
  claim has_in_order(source, as_steps(picks), count, first, last)

  if count > 1 {
    spec before = step_back(source, wanted, count, first, last)
    taken_are_in_order(source, wanted, picks, count - 1, first, before)
  }
}
