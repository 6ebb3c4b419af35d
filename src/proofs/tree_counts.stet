// Why the events and points that are counted in the branches are those of the slots.
part of action_tree

// How many events before a slot have one of the symbols, in the branches before this one.
spec fn symbols_before(tree: ActionTree, bits: u64, branch: Int, slot: Int) -> Int {
  decreases slot
  claim 0 <= result <= max(slot, 0)
  claim if branch <= 0 { result == 0 }

  if slot <= 0 { return 0 }
  is_counted = tree.has_symbol(bits, slot - 1) and branch_at(tree.root, slot - 1) < branch
  symbols_before(tree, bits, branch, slot - 1) + Int(is_counted)
}

proof fn symbols_count_actions(tree: ActionTree, actions: ActionSet, slot: Int) {
  decreases slot
  claim symbols_before(tree, actions.bits, branch_count, slot) == tree.count_before(actions, slot)

  if slot > 0 {
    symbols_count_actions(tree, actions, slot - 1)
    symbols_are_actions(tree, actions, slot - 1)
  }
}

proof fn all_are_known(tree: ActionTree, end: Int) {
  require symbols_before(tree, ~known_symbols, branch_count, end) == 0
  decreases end
  claim every slot in 0..end {
    if has_event(tree.starts, slot) { tree.action_in(slot) is not none }
  }

  if end > 0 {
    all_are_known(tree, end - 1)
    symbols_are_actions(tree, ActionSet { bits: 0 }, end - 1)
  }
}

proof fn counts_deep_branch(tree: ActionTree, bits: u64, branch: Branch, found: Marks, slot: Int) {
  require branch >= first_deep_branch, slot <= tree.slot_count()
  require marks_leaves(found, tree, branch, leaves_of(bits, branch))
  decreases slot
  claim symbols_before(tree, bits, branch + 1, slot)
    == symbols_before(tree, bits, branch, slot) + found.rank(rank_at(tree.root, branch, slot))

  if slot > 0 {
    counts_deep_branch(tree, bits, branch, found, slot - 1)
    if branch_at(tree.root, slot - 1) == branch {
      leaves_have_symbols(tree, bits, branch, slot - 1)
    }
  }
}

// How many events before a window are in this branch, and have one of the symbols.
spec fn symbols_in(tree: ActionTree, bits: u64, branch: Int, slot: Int) -> Int {
  symbols_before(tree, bits, branch + 1, slot) - symbols_before(tree, bits, branch, slot)
}

proof fn counts_word(word: u64, tree: ActionTree, bits: u64, branch: Int, window: Int, bit: Int) {
  require marks_symbols(word, tree, bits, window, branch, branch + 1), window >= 0, 0 <= bit <= 64
  decreases bit
  claim symbols_in(tree, bits, branch, 64 * window + bit)
    == symbols_in(tree, bits, branch, 64 * window) + ones_below(word, bit)

  if bit > 0 { counts_word(word, tree, bits, branch, window, bit - 1) }
}

proof fn shallow_word_is_counted(
  word: u64,
  tree: ActionTree,
  bits: u64,
  branch: Branch,
  window: Int,
) {
  require branch < first_deep_branch, leaves_of(bits, branch) != 0
  require 0 <= window < tree.window_ranks.size
  require word == members(tree.root, branch, window) & occupied(tree.starts.at(window))
  claim symbols_in(tree, bits, branch, 64 * (window + 1))
    == symbols_in(tree, bits, branch, 64 * window) + word.count_ones()

  shallow_branch_is_marked(tree, bits, branch, window)
  counts_word(word, tree, bits, branch, window, 64)
  bit_counts.counts_all(word)
}

proof fn leaf_is_points(tree: ActionTree, slot: Int) {
  require 0 <= slot < tree.slot_count()

  spec position = rank_at(tree.root, scoring_branch, slot)
  claim tree.points_at(slot)
    == if branch_at(tree.root, slot) == scoring_branch {
      tree.leaf_at(scoring_branch, position)
    } else {
      0
    }

  claim if branch_at(tree.root, slot) == scoring_branch { position < tree.sizes[scoring_branch] }

  spec branch = branch_at(tree.root, slot)
  leaves_have_symbols(tree, 0, branch, slot)
}

// `low` and `high` have the two bits of the points, for a window's events in the scoring branch.
spec fn has_points(low: u64, high: u64, tree: ActionTree, window: Int) -> Bool {
  every bit in 0..64 {
    position = rank_at(tree.root, scoring_branch, 64 * window) + bit
    if position < tree.sizes[scoring_branch] {
      Int(has_bit(low, bit)) + 2 * Int(has_bit(high, bit)) == tree.leaf_at(scoring_branch, position)
    }
  }
}

proof fn scores_word(
  marked: u64,
  low: u64,
  high: u64,
  tree: ActionTree,
  marks: Marks,
  window: Int,
  bit: Int,
) {
  spec scoring = members(tree.root, scoring_branch, window)

  require 0 <= window < tree.window_ranks.size, 0 <= bit <= 64
  require is_spread(marks.at(window) & scoring, marked, scoring, 64),
    has_points(low, high, tree, window)
  decreases bit

  claim tree.marked_points(marks, 64 * window + bit) - tree.marked_points(marks, 64 * window)
    == ones_below(marked & low, ones_below(scoring, bit))
      + 2 * ones_below(marked & high, ones_below(scoring, bit))

  if bit > 0 {
    spec (slot, at) = (64 * window + bit - 1, ones_below(scoring, bit - 1))
    scores_word(marked, low, high, tree, marks, window, bit - 1)
    ranks_in_window(tree.root, scoring_branch, window, bit - 1)
    leaf_is_points(tree, slot)
  }
}

proof fn batch_is_scored(
  scored: Row,
  marked: Row,
  low: Row,
  high: Row,
  tree: ActionTree,
  marks: Marks,
  batch: Batch,
) {
  require tree.has_batch(batch)
  require every k in 0..lanes { has_points(low[k], high[k], tree, batch.window(k)) }
  require every k in 0..lanes {
    scoring = members(tree.root, scoring_branch, batch.window(k))
    is_spread(marks.at(batch.window(k)) & scoring, marked[k], scoring, 64)
      and every bit in ones_below(scoring, 64)..64 { not has_bit(marked[k], bit) }
  }

  require every k in 0..lanes {
    scored[k] == (marked[k] & low[k]).count_ones() + 2 * (marked[k] & high[k]).count_ones()
  }

  claim every k in 0..lanes {
    scored[k]
      == tree.marked_points(marks, 64 * (batch.window(k) + 1))
        - tree.marked_points(marks, 64 * batch.window(k))
  } by {
    spec scoring = members(tree.root, scoring_branch, batch.window(k))
    scores_word(marked[k], low[k], high[k], tree, marks, batch.window(k), 64)
    bit_counts.counts_just_below(marked[k] & low[k], ones_below(scoring, 64))
    bit_counts.counts_just_below(marked[k] & high[k], ones_below(scoring, 64))
  }
}

// The points that the marked events scored, in each window.
spec fn points_by_window(tree: ActionTree, marks: Marks, count: Int) -> [Int] {
  decreases count
  claim result.size == max(count, 0)
  claim every window in 0..count {
    result[window]
      == tree.marked_points(marks, 64 * (window + 1)) - tree.marked_points(marks, 64 * window)
  }

  claim result.sum() == tree.marked_points(marks, 64 * count)

  if count <= 0 { return [] }
  points_by_window(tree, marks, count - 1)
    + [tree.marked_points(marks, 64 * count) - tree.marked_points(marks, 64 * (count - 1))]
}
