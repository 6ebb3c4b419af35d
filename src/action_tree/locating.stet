// Marks the events that have some actions, in the windows that a search visits.
part of action_tree

// `word` marks just the window's events that have one of these actions.
pub spec fn ActionTree.locates(self, actions: ActionSet, window: Int, word: u64) -> Bool {
  every bit in 0..64 { has_bit(word, bit) == @is_one_of(actions, 64 * window + bit) }
}

// Marks the events that have one of these actions, in just these windows. A shallow branch has one
// action, so the root alone says where it is. A deep one's leaves are found among its own events,
// and then spread back out to their slots.
//
// The prover needs a lemma for each kind of branch, to get from its bits to the slots' symbols, and
// one more to get from symbols to actions.
pub simd fn ActionTree.locate(self, actions: ActionSet, windows: Windows) -> Marks {
  require windows.total == @starts.word_count()
  claim result.words.size == windows.total
  claim every window in 0..windows.total {
    if windows.visits(window) {
      @locates(actions, window, result.at(window))
    } else {
      result.at(window) == 0
    }
  }

  var marks = Marks.new(windows.total)
  for branch in 0..branch_count {
    invariant is_located_up_to(marks, self, actions.bits, windows, branch, 0)

    leaves = leaves_of(actions.bits, branch)
    if leaves == 0 { continue }
    if branch < first_deep_branch {
      for index in 0..windows.batch_count() {
        invariant is_located_up_to(marks, self, actions.bits, windows, branch, index)

        batch = windows.batch(index)
        row = @in_shallow_branch(branch, batch)
        proof shallow_batch_is_marked(row, self, actions.bits, branch, batch)
        marks.add(batch, row)
      }
    } else {
      found = @at_leaves(branch, leaves)
      for index in 0..windows.batch_count() {
        invariant is_located_up_to(marks, self, actions.bits, windows, branch, index)

        batch = windows.batch(index)
        shares = @share(branch, found, batch)
        row = deposit(shares, @in_branch(branch, batch))
        proof deep_batch_is_marked(row, shares, found, self, actions.bits, branch, batch)
        marks.add(batch, row)
      }
    }
  }

  proof all_symbols_are_actions(self, actions)
  marks
}
