// Why the ranks that are counted a row at a time, in fields of one word, are the true ones.
part of action_tree

// A window's events that are in a branch.
spec fn members(root: Root, branch: Int, window: Int) -> u64 {
  opaque

  require 0 <= branch < branch_count

  with_code(root[0].at(window), root[1].at(window), root[2].at(window), branch)
}

proof fn ranks_in_window(root: Root, branch: Int, window: Int, bit: Int) {
  require 0 <= branch < branch_count, window >= 0, 0 <= bit <= 64
  decreases bit
  claim rank_at(root, branch, 64 * window + bit)
    == rank_at(root, branch, 64 * window) + ones_below(members(root, branch, window), bit)

  if bit > 0 { ranks_in_window(root, branch, window, bit - 1) }
}

proof fn ranks_by_word(root: Root, branch: Int, window: Int) {
  require 0 <= branch < branch_count, window >= 0
  claim rank_at(root, branch, 64 * (window + 1))
    == rank_at(root, branch, 64 * window) + members(root, branch, window).count_ones()

  ranks_in_window(root, branch, window, 64)
}

proof fn ranks_grow(root: Root, branch: Int, start: Int, end: Int) {
  require start <= end
  decreases end - start
  claim 0 <= rank_at(root, branch, end) - rank_at(root, branch, start) <= end - start

  if start < end { ranks_grow(root, branch, start, end - 1) }
}

// Each field has the number of its branch's events in the windows `first..end`.
spec fn has_counts(fields: u64, root: Root, first: Int, end: Int) -> Bool {
  every branch in first_deep_branch..branch_count {
    field(fields, branch) == rank_at(root, branch, 64 * end) - rank_at(root, branch, 64 * first)
  }
}

// Each deep branch's lane has the number of its events before a window.
spec fn has_ranks(ranks: Row, root: Root, window: Int) -> Bool {
  every branch in first_deep_branch..branch_count {
    ranks[branch] == rank_at(root, branch, 64 * window)
  }
}

// These are the true ranks of the first `size` windows, as a tree keeps them.
spec fn are_ranks(
  sizes: Row,
  row_ranks: [Row],
  window_ranks: [u64],
  root: Root,
  size: Int,
) -> Bool {
  window_ranks.size == size
    and lanes * row_ranks.size == size
    and has_ranks(sizes, root, size)
    and (every row in 0..row_ranks.size { has_ranks(row_ranks[row], root, lanes * row) })
    and every window in 0..size {
      has_counts(window_ranks[window], root, lanes * (window / lanes), window)
    }
}

// The root gives no branch to a slot that has no event.
spec fn has_no_strays(root: Root, starts: SavedBits, window: Int) -> Bool {
  (root[0].at(window) | root[1].at(window) | root[2].at(window)) & ~occupied(starts.at(window)) == 0
}

// Each window before `end` that has a stray has left a bit in its lane.
spec fn notes_strays(strays: Row, root: Root, starts: SavedBits, end: Int) -> Bool {
  every window in 0..end {
    strays[window % lanes] != 0 or has_no_strays(root, starts, window)
  }
}

// The fields of the branches before `end` count a window's events, and the others are still 0.
spec fn has_fields(fields: u64, low: u64, middle: u64, high: u64, end: Int) -> Bool {
  require first_deep_branch <= end <= branch_count

  fields >> (field_width * (end - first_deep_branch)) == 0
    and every branch in first_deep_branch..end {
      field(fields, branch) == with_code(low, middle, high, branch).count_ones()
    }
}

proof fn fills_fields(fields: Row, counts: Row, branch: Branch) {
  require branch >= first_deep_branch
  require every k in 0..lanes { counts[k] <= 64 and fields[k] >> field_shift(branch) == 0 }
  claim every k in 0..lanes {
    filled = fields[k] | (counts[k] <<% field_shift(branch))
    field(filled, branch) == counts[k]
      and filled >> (field_shift(branch) + field_width) == 0
      and every earlier in first_deep_branch..branch {
        field(filled, earlier) == field(fields[k], earlier)
      }
  }
}

proof fn fields_add(a: u64, b: u64) {
  require every branch in 2..8 { field(a, branch) <= 448 and field(b, branch) <= 64 }
  claim every branch in 2..8 {
    field(a +% b, branch) == field(a, branch) + field(b, branch)
  } by bits
}

proof fn counts_run_on(root: Root, first: Int, counts: Row, sums: Row, lane: Int) {
  require 0 <= lane < lanes
  require every k in 0..lanes { has_counts(counts[k], root, first + k, first + k + 1) }
  require every k in 0..lanes {
    sums[k] == (if k == 0 { 0 } else { sums[k - 1] }) +% counts[k]
  }

  decreases lane
  claim has_counts(sums[lane], root, first, first + lane + 1)
  claim has_counts(sums[lane] -% counts[lane], root, first, first + lane)

  if lane > 0 {
    counts_run_on(root, first, counts, sums, lane - 1)
    prove every branch in 2..8 {
      field(sums[lane - 1], branch) <= 448 and field(counts[lane], branch) <= 64
    } by {
      ranks_grow(root, branch, 64 * first, 64 * (first + lane))
      ranks_grow(root, branch, 64 * (first + lane), 64 * (first + lane + 1))
    }

    fields_add(sums[lane - 1], counts[lane])
  }
}

// The running sums of a row's counts give each window's ranks in the row, and the row's own counts.
proof fn row_is_counted(root: Root, first: Int, counts: Row, sums: Row) {
  require first >= 0
  require every k in 0..lanes {
    (low, middle, high) = (root[0].at(first + k), root[1].at(first + k), root[2].at(first + k))
    every branch in first_deep_branch..branch_count {
      field(counts[k], branch) == with_code(low, middle, high, branch).count_ones()
    }
  }

  require every k in 0..lanes {
    sums[k] == (if k == 0 { 0 } else { sums[k - 1] }) +% counts[k]
  }

  claim every k in 0..lanes { has_counts(sums[k] -% counts[k], root, first, first + k) }
  claim has_counts(sums[lanes - 1], root, first, first + lanes)

  prove every k in 0..lanes { has_counts(counts[k], root, first + k, first + k + 1) } by {
    prove every branch in first_deep_branch..branch_count {
      field(counts[k], branch)
        == rank_at(root, branch, 64 * (first + k + 1)) - rank_at(root, branch, 64 * (first + k))
    } by {
      ranks_by_word(root, branch, first + k)
    }
  }

  prove every k in 0..lanes { has_counts(sums[k] -% counts[k], root, first, first + k) } by {
    counts_run_on(root, first, counts, sums, k)
  }

  counts_run_on(root, first, counts, sums, lanes - 1)
}
