// Why counting two bit vectors' marks adds up the points of the events.
part of landmarks

proof fn bits_make_points(source: Block, slot: Int) {
  claim source.actions.points_at(slot)
    == Int(source.is_one_of(worth_one_or_three, slot))
      + 2 * Int(source.is_one_of(worth_two_or_three, slot))
}

spec fn Scores.before(self, slot: Int) -> Int { @ones.rank(slot) + 2 * @twos.rank(slot) }

pub proof fn scores_add_up(
  scores: Scores,
  source: Block,
  visited: Windows,
  possession: Possession,
  slot: Int,
  end: Int,
) {
  require scores.are_right(source, visited), visits_possession(visited, source, slot)
  require source.is_possession_at(possession, slot), end <= source.slot_count()
  decreases end
  claim points_in(source, source.possession_of(slot), end)
    == scores.before(max(min(end, possession.end), possession.start))
      - scores.before(possession.start)

  if end > 0 {
    scores_add_up(scores, source, visited, possession, slot, end - 1)
    bits_make_points(source, end - 1)
    if possession.start < end <= possession.end {
      prove source.actions.points_at(end - 1)
        == Int(scores.ones.has(end - 1)) + 2 * Int(scores.twos.has(end - 1))
    }
  }
}

proof fn scores_end(scores: Scores, source: Block, visited: Windows, end: Int) {
  require scores.are_right(source, visited), end >= source.slot_count()
  claim scores.before(end) == scores.before(source.slot_count())
}

proof fn counts_make_points(source: Block, ones: ActionSet, twos: ActionSet, end: Int) {
  require every action: Action {
    ones.has(action) == worth_one_or_three.has(action)
      and twos.has(action) == worth_two_or_three.has(action)
  }

  decreases end
  claim points_before(source, none, end)
    == source.actions.count_before(ones, end) + 2 * source.actions.count_before(twos, end)

  if end > 0 {
    counts_make_points(source, ones, twos, end - 1)
    bits_make_points(source, end - 1)
  }
}

proof fn marks_make_team_points(marks: Marks?, source: Block, wanted: Team, end: Int) {
  require marks_team(marks, source, wanted), end <= source.slot_count()
  decreases end
  claim points_before(source, wanted, end)
    == if marks is some(own) { source.actions.marked_points(own, end) } else { 0 }

  if end > 0 { marks_make_team_points(marks, source, wanted, end - 1) }
}

proof fn last_window_is_unmarked(marks: Marks, source: Block, wanted: Team) {
  spec last = source.slot_count() / 64 - 1

  require marks_team(marks, source, wanted)

  claim marks.at(last) == 0

  prove every bit in 0..64 { not has_bit(marks.at(last), bit) } by {
    prove not marks.has(64 * last + bit)
  }
}
