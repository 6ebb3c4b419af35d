// Adds up the points that marked events scored.
part of action_tree

pub spec fn ActionTree.points_at(self, slot: Int) -> Int {
  claim 0 <= result <= 3

  Int(@action_in(slot)?.points else 0)
}

// The points that the marked events before a slot scored.
pub spec fn ActionTree.marked_points(self, marks: Marks, slot: Int) -> Int {
  decreases slot

  if slot <= 0 { return 0 }
  @marked_points(marks, slot - 1) + if marks.has(slot - 1) { @points_at(slot - 1) } else { 0 }
}

// Returns the points that the marked events scored. They all have to be in these windows.
pub simd fn ActionTree.points_of(self, marks: Marks, windows: Windows) -> Size {
  require windows.total == @starts.word_count()
  claim if windows.cover(marks) { result == @marked_points(marks, @slot_count()) }

  spec amounts = points_by_window(self, marks, windows.total)
  prove every window in 0..windows.total { marks.at(window) != 0 or amounts[window] == 0 }

  proof if windows.cover(marks) { visits_add_up(windows, amounts) }

  (ones, twos) = (@at_leaves(scoring_branch, 0b1010), @at_leaves(scoring_branch, 0b1100))
  var points = rows.zeros
  for index in 0..windows.batch_count() {
    invariant rows.total(points) == sums.picked_sum(amounts, windows.order(), lanes * index)
    invariant every k in 0..lanes { points[k] <= 3 * 64 * index }

    batch = windows.batch(index)
    marked = extract(marks.load(batch), @in_branch(scoring_branch, batch))
    (low, high) = (@share(scoring_branch, ones, batch), @share(scoring_branch, twos, batch))
    scored =
      row_of(k => u64((marked[k] & low[k]).count_ones() + 2 * (marked[k] & high[k]).count_ones()))

    // The prover needs induction to get from bits to a window's points, and from those to the sum.
    proof batch_is_scored(scored, marked, low, high, self, marks, batch)
    proof batch_adds_up(windows, amounts, index, scored)
    points = rows.add(points, scored)
  }

  Int(points.sum())
}
