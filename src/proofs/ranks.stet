// Why the ranks that are counted a row at a time, in fields of one word, are the true ones.
part of action_tree

// A window's events that are in a branch.
spec fn members(root: Root, branch: Int, window: Int) -> u64 {
  opaque

  require 0 <= branch < branch_count

  with_code(root[0].at(window), root[1].at(window), root[2].at(window), branch)
}

proof fn members_are_in_branch(root: Root, branch: Int, window: Int) {
  require 0 <= branch < branch_count, window >= 0
  claim members(root, branch, window)
    == with_code(root[0].at(window), root[1].at(window), root[2].at(window), branch)
  claim every slot in 64 * window..64 * window + 64 {
    has_bit(members(root, branch, window), slot - 64 * window) == (branch_at(root, slot) == branch)
  }
}

proof fn ranks_in_window(root: Root, branch: Int, window: Int, bit: Int) {
  require 0 <= branch < branch_count, window >= 0, 0 <= bit <= 64
  decreases bit
  claim rank_at(root, branch, 64 * window + bit)
    == rank_at(root, branch, 64 * window) + ones_below(members(root, branch, window), bit)

  if bit > 0 { ranks_in_window(root, branch, window, bit - 1) }
}

proof fn ranks_by_word(root: Root, branch: Int, window: Int) {
  require 0 <= branch < branch_count, window >= 0
  claim rank_at(root, branch, 64 * (window + 1))
    == rank_at(root, branch, 64 * window) + members(root, branch, window).count_ones()

  ranks_in_window(root, branch, window, 64)
}

proof fn ranks_grow(root: Root, branch: Int, start: Int, end: Int) {
  require start <= end
  decreases end - start
  claim 0 <= rank_at(root, branch, end) - rank_at(root, branch, start) <= end - start

  if start < end { ranks_grow(root, branch, start, end - 1) }
}

// Each field has the number of its branch's events in the windows `first..end`.
spec fn has_counts(fields: u64, root: Root, first: Int, end: Int) -> Bool {
  every branch in first_deep_branch..branch_count {
    field(fields, branch) == rank_at(root, branch, 64 * end) - rank_at(root, branch, 64 * first)
  }
}

// Each deep branch's lane has the number of its events before a window.
spec fn has_ranks(ranks: Row, root: Root, window: Int) -> Bool {
  every branch in first_deep_branch..branch_count {
    ranks[branch] == rank_at(root, branch, 64 * window)
  }
}

// The root gives no branch to a slot that has no event.
spec fn has_no_strays(root: Root, starts: SavedBits, window: Int) -> Bool {
  (root[0].at(window) | root[1].at(window) | root[2].at(window)) & ~occupied(starts.at(window)) == 0
}

proof fn fills_field(fields: u64, count: u64, branch: Branch) {
  require branch >= first_deep_branch, count <= 64, fields >> field_shift(branch) == 0

  spec filled = fields | (count <<% field_shift(branch))
  claim field(filled, branch) == count and filled >> (field_shift(branch) + field_width) == 0
  claim every earlier in first_deep_branch..branch_count {
    if earlier < branch { field(filled, earlier) == field(fields, earlier) }
  }
}

proof fn fields_add(a: u64, b: u64) {
  require every branch in 2..8 { field(a, branch) <= 448 and field(b, branch) <= 64 }
  claim every branch in 2..8 {
    field(a +% b, branch) == field(a, branch) + field(b, branch)
  } by bits
}

proof fn counts_run_on(root: Root, first: Int, counts: Row, sums: Row, lane: Int) {
  require 0 <= lane < lanes
  require every k in 0..lanes { has_counts(counts[k], root, first + k, first + k + 1) }
  require every k in 0..lanes {
    sums[k] == (if k == 0 { 0 } else { sums[k - 1] }) +% counts[k]
  }

  decreases lane
  claim has_counts(sums[lane], root, first, first + lane + 1)
  claim has_counts(sums[lane] -% counts[lane], root, first, first + lane)

  if lane > 0 {
    counts_run_on(root, first, counts, sums, lane - 1)
    prove every branch in 2..8 {
      field(sums[lane - 1], branch) <= 448 and field(counts[lane], branch) <= 64
    } by {
      ranks_grow(root, branch, 64 * first, 64 * (first + lane))
      ranks_grow(root, branch, 64 * (first + lane), 64 * (first + lane + 1))
    }

    fields_add(sums[lane - 1], counts[lane])
  }
}
