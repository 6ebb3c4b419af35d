// Makes a tree of the bytes that were saved, checking them and counting their ranks.
part of action_tree

// `starts` has the windows' possession bits. Returns the tree and the bytes that follow it, or none
// unless each event has a known action, and no other slot has one.
pub simd fn ActionTree.of(bytes: [u8], starts: SavedBits) -> (ActionTree, [u8])? {
  claim if result is some((tree, _)) { identical(tree.starts, starts) }
  claim if result is some((tree, _)) {
    every slot in 0..tree.slot_count() {
      if has_event(starts, slot) { tree.action_in(slot) is not none }
    }
  }

  stride = starts.bytes.size
  if stride % (8 * lanes) != 0 or bytes.size < root_depth * stride { return none }
  root = split_in_three(bytes, stride)
  (sizes, row_ranks, window_ranks) = try count_ranks(root, starts)

  levels = bytes[root_depth * stride..]
  var level_starts: [[Size; 3]; branch_count] = [[0; 3]; branch_count], end: Size = 0
  for branch in first_deep_branch..branch_count {
    invariant every done in 0..branch { has_room(levels, level_starts[done], done, sizes) }

    level_size = 8 * level_words(Int(sizes[branch]))
    if level_size * depth_of(branch) > levels.size - end { return none }
    level_starts[branch] = [
      end,
      if depth_of(branch) > 1 { end + level_size } else { end },
      if depth_of(branch) > 2 { end + 2 * level_size } else { end },
    ]

    end += level_size * depth_of(branch)
  }

  tree = ActionTree { starts, root, sizes, levels, level_starts, row_ranks, window_ranks }
  if tree.count_symbols(~known_symbols) > 0 { return none }
  proof all_are_known(tree, tree.slot_count())
  (tree, levels[end..])
}

// Returns a tree's `sizes`, `row_ranks` and `window_ranks`, or none if the root gives a branch to a
// slot that has no event.
inline fn count_ranks(root: Root, starts: SavedBits) -> (Row, List<Row>, List<u64>)? {
  spec size = starts.bytes.size / 8
  proved require size % lanes == 0
  claim if result is some((sizes, row_ranks, window_ranks)) {
    are_ranks(sizes, row_ranks, window_ranks, root, size)
      and every window in 0..size { has_no_strays(root, starts, window) }
  }

  var row_ranks = List.filled(starts.word_count() / lanes, rows.zeros)
  var window_ranks = List.filled(starts.word_count(), u64(0))
  var totals = rows.zeros, strays = rows.zeros
  for index in 0..row_ranks.size {
    invariant has_ranks(totals, root, lanes * index)
    invariant notes_strays(strays, root, starts, lanes * index)

    first = lanes * index
    (low, middle, high) = (root[0].row(first), root[1].row(first), root[2].row(first))
    own = starts.row(first)
    strays = row_of(k => strays[k] | ((low[k] | middle[k] | high[k]) & ~occupied(own[k])))

    counts = count_members(low, middle, high)
    sums = running_sums(counts)

    // The prover has to be shown that no field's sum runs over into the next field.
    proof row_is_counted(root, first, counts, sums)
    edit part = window_ranks[first..][..lanes]
    for k in 0..lanes { part[k] = sums[k] -% counts[k] }
    row_ranks[index] = totals
    totals = row_of(branch => totals[branch] +% field(sums[lanes - 1], branch))
  }

  if rows.is_zero(strays) { (totals, row_ranks, window_ranks) } else { none }
}

// Returns how many events each deep branch has in each window, in that branch's field.
inline fn count_members(low: Row, middle: Row, high: Row) -> Row {
  claim every k in 0..lanes {
    every branch in first_deep_branch..branch_count {
      field(result[k], branch) == with_code(low[k], middle[k], high[k], branch).count_ones()
    }
  }

  var counts = rows.zeros
  for branch in first_deep_branch..branch_count {
    invariant every k in 0..lanes { has_fields(counts[k], low[k], middle[k], high[k], branch) }

    own = row_of(k => u64(with_code(low[k], middle[k], high[k], branch).count_ones()))
    proof fills_fields(counts, own, branch)
    counts = row_of(k => counts[k] | (own[k] <<% field_shift(branch)))
  }

  counts
}
