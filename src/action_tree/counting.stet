// Counts the events that have some actions.
part of action_tree

pub spec fn ActionTree.count_before(self, actions: ActionSet, slot: Int) -> Int {
  decreases slot
  claim result >= 0
    and (result > 0 or every earlier in 0..slot { not @is_one_of(actions, earlier) })

  if slot <= 0 {
    0
  } else {
    @count_before(actions, slot - 1) + Int(@is_one_of(actions, slot - 1))
  }
}

// Returns how many events have one of these actions.
pub fn ActionTree.count(self, actions: ActionSet) -> Size {
  claim result == @count_before(actions, @slot_count())

  proof symbols_count_actions(self, actions, @slot_count())
  @count_symbols(actions.bits)
}

simd fn ActionTree.count_symbols(self, bits: u64) -> Size {
  claim result == symbols_before(self, bits, branch_count, @slot_count())

  var count = u64(0)
  for branch in 0..branch_count {
    invariant count == symbols_before(self, bits, branch, @slot_count())

    leaves = leaves_of(bits, branch)
    if leaves == 0 { continue }
    if branch < first_deep_branch {
      count +%= @count_shallow(bits, branch)
    } else {
      found = @at_leaves(branch, leaves)
      proof counts_deep_branch(self, bits, branch, found, @slot_count())
      proof ranks_stay(found, @sizes[branch], 64 * found.words.size)
      count +%= u64(found.total())
    }
  }

  Int(count)
}

inline fn ActionTree.count_shallow(self, _bits: u64, branch: Branch) -> u64 {
  proved require branch < first_deep_branch and leaves_of(_bits, branch) != 0
  claim result == symbols_in(self, _bits, branch, @slot_count())

  var count = u64(0)
  for index in 0..@row_ranks.size {
    invariant count == symbols_in(self, _bits, branch, 64 * lanes * index)

    row = @in_shallow_branch(branch, Batch { first: lanes * index, picked: [] })
    for k in 0..lanes {
      invariant count == symbols_in(self, _bits, branch, 64 * (lanes * index + k))

      proof shallow_word_is_counted(row[k], self, _bits, branch, lanes * index + k)
      count +%= u64(row[k].count_ones())
    }
  }

  count
}
