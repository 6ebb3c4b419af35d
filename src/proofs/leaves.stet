// Why locating, counting and reading actions agree with what the tree holds for each slot.
part of action_tree

spec fn ActionTree.symbol_at(self, slot: Int) -> Int {
  opaque

  claim 0 <= result < 64 and result / 8 == branch_at(@root, slot)
  claim result % 8 == @leaf_at(branch_at(@root, slot), rank_at(@root, branch_at(@root, slot), slot))

  branch = branch_at(@root, slot)
  8 * branch + @leaf_at(branch, rank_at(@root, branch, slot))
}

// The slot has an event, and `bits` has its symbol.
spec fn ActionTree.has_symbol(self, bits: u64, slot: Int) -> Bool {
  has_event(@starts, slot) and has_bit(bits, @symbol_at(slot))
}

proof fn symbols_match(branch: Branch, leaf: Int, action: Action) {
  require 0 <= leaf < 8
  claim (branches[branch].get(leaf) == action) == (symbols[Int(action)] == 8 * branch + leaf)
  claim has_bit(known_symbols, 8 * branch + leaf) == (leaf < branches[branch].size)
  claim branches[branch].size <= 1 << depth_of(branch)
}

proof fn symbols_are_actions(tree: ActionTree, actions: ActionSet, slot: Int) {
  claim tree.is_one_of(actions, slot) == tree.has_symbol(actions.bits, slot)
  claim (tree.action_in(slot) is not none) == tree.has_symbol(known_symbols, slot)

  spec symbol = tree.symbol_at(slot)
  symbols_match(symbol / 8, symbol % 8, tree.action_in(slot) else :pass)
}

proof fn all_symbols_are_actions(tree: ActionTree, actions: ActionSet) {
  claim every slot in 0..tree.slot_count() {
    tree.is_one_of(actions, slot) == tree.has_symbol(actions.bits, slot)
  } by {
    symbols_are_actions(tree, actions, slot)
  }
}

proof fn leaves_have_symbols(tree: ActionTree, bits: u64, branch: Branch, slot: Int) {
  require branch_at(tree.root, slot) == branch, 0 <= slot < tree.slot_count()

  spec position = rank_at(tree.root, branch, slot)
  claim tree.has_symbol(bits, slot)
    == (has_event(tree.starts, slot)
      and has_bit(leaves_of(bits, branch), tree.leaf_at(branch, position)))
  claim if branch >= first_deep_branch {
    has_event(tree.starts, slot) and position < tree.sizes[branch]
  }

  ranks_grow(tree.root, branch, slot + 1, tree.slot_count())
}

proof fn level_has_bits(tree: ActionTree, branch: Branch, level: Int, bits: SavedBits) {
  require branch >= first_deep_branch, 0 <= level < 3

  spec start = tree.level_starts[branch][level]

  require start + bits.bytes.size <= tree.levels.size,
    bits.bytes == tree.levels[start..start + bits.bytes.size]

  claim every position in 0..64 * (bits.bytes.size / 8) {
    bits.has(position) == tree.level_bit(branch, level, position)
  }

  prove every position in 0..64 * (bits.bytes.size / 8) {
    bits.has(position) == tree.level_bit(branch, level, position)
  } by {
    loaded_word_has_bytes(bits.bytes, 8 * (position / 64))
    bit_counts.bits_of_bytes(bits.at(position / 64), position % 64)
  }
}

// `word` has a bit for each of 64 of a branch's events, which is set if it's at one of the leaves
// before `end`.
spec fn has_leaves(
  word: u64,
  tree: ActionTree,
  branch: Branch,
  index: Int,
  leaves: u8,
  end: Int,
) -> Bool {
  every bit in 0..64 {
    leaf = tree.leaf_at(branch, 64 * index + bit)
    has_bit(word, bit) == (leaf < end and has_bit(leaves, leaf))
  }
}

// `found` has a bit for each of a branch's events, which is set if it's at one of the leaves.
spec fn marks_leaves(found: Marks, tree: ActionTree, branch: Branch, leaves: u8) -> Bool {
  64 * found.words.size > tree.sizes[branch] and every position in 0..64 * found.words.size {
    found.has(position)
      == (position < tree.sizes[branch] and has_bit(leaves, tree.leaf_at(branch, position)))
  }
}

// `share` has the bits of `found` from a window's first event on.
spec fn is_share(share: u64, found: Marks, tree: ActionTree, branch: Branch, window: Int) -> Bool {
  every bit in 0..64 {
    has_bit(share, bit) == found.has(rank_at(tree.root, branch, 64 * window) + bit)
  }
}

// A whole row's ranks, less the words before the row's first, point into one row of words.
proof fn offsets_are_ranks(offsets: Row, tree: ActionTree, branch: Branch, first: Int) {
  require branch >= first_deep_branch, first % lanes == 0, 0 <= first < tree.window_ranks.size

  spec before = tree.row_ranks[first / lanes][branch]

  require every k in 0..lanes {
    offsets[k] == before % 64 +% field(tree.window_ranks[first + k], branch)
  }

  claim every k in 0..lanes {
    offsets[k] < 64 * lanes
      and 64 * (before / 64) + offsets[k] == rank_at(tree.root, branch, 64 * (first + k))
  } by {
    ranks_grow(tree.root, branch, 64 * first, 64 * (first + k))
  }
}

// `word` marks a window's events that have one of the symbols, in the branches `start..end`.
spec fn marks_symbols(
  word: u64,
  tree: ActionTree,
  bits: u64,
  window: Int,
  start: Int,
  end: Int,
) -> Bool {
  every bit in 0..64 {
    has_bit(word, bit)
      == (tree.has_symbol(bits, 64 * window + bit)
        and start <= branch_at(tree.root, 64 * window + bit) < end)
  }
}

proof fn shallow_branch_is_marked(tree: ActionTree, bits: u64, branch: Branch, window: Int) {
  require branch < first_deep_branch,
    leaves_of(bits, branch) != 0,
    0 <= window < tree.window_ranks.size

  spec word = members(tree.root, branch, window) & occupied(tree.starts.at(window))
  claim marks_symbols(word, tree, bits, window, branch, branch + 1)

  prove has_bit(leaves_of(bits, branch), 0)
}

proof fn deep_branch_is_marked(
  word: u64,
  share: u64,
  found: Marks,
  tree: ActionTree,
  bits: u64,
  branch: Branch,
  window: Int,
) {
  require branch >= first_deep_branch, 0 <= window < tree.window_ranks.size
  require marks_leaves(found, tree, branch, leaves_of(bits, branch)),
    is_share(share, found, tree, branch, window)
  require is_spread(word, share, members(tree.root, branch, window), 64)
  claim marks_symbols(word, tree, bits, window, branch, branch + 1)

  prove every bit in 0..64 {
    has_bit(word, bit)
      == (tree.has_symbol(bits, 64 * window + bit)
        and branch_at(tree.root, 64 * window + bit) == branch)
  } by {
    ranks_in_window(tree.root, branch, window, bit)
    if branch_at(tree.root, 64 * window + bit) == branch {
      leaves_have_symbols(tree, bits, branch, 64 * window + bit)
    }
  }
}

// The batch's windows are all the tree's.
spec fn ActionTree.has_batch(self, batch: Batch) -> Bool {
  every k in 0..lanes { 0 <= batch.window(k) < @window_ranks.size }
}

proof fn shallow_batch_is_marked(
  row: Row,
  tree: ActionTree,
  bits: u64,
  branch: Branch,
  batch: Batch,
) {
  require branch < first_deep_branch, leaves_of(bits, branch) != 0, tree.has_batch(batch)
  require every k in 0..lanes {
    row[k]
      == members(tree.root, branch, batch.window(k)) & occupied(tree.starts.at(batch.window(k)))
  }

  claim every k in 0..lanes {
    marks_symbols(row[k], tree, bits, batch.window(k), branch, branch + 1)
  } by {
    shallow_branch_is_marked(tree, bits, branch, batch.window(k))
  }
}

proof fn deep_batch_is_marked(
  row: Row,
  shares: Row,
  found: Marks,
  tree: ActionTree,
  bits: u64,
  branch: Branch,
  batch: Batch,
) {
  require branch >= first_deep_branch, tree.has_batch(batch)
  require marks_leaves(found, tree, branch, leaves_of(bits, branch))
  require every k in 0..lanes { is_share(shares[k], found, tree, branch, batch.window(k)) }
  require every k in 0..lanes {
    is_spread(row[k], shares[k], members(tree.root, branch, batch.window(k)), 64)
  }

  claim every k in 0..lanes {
    marks_symbols(row[k], tree, bits, batch.window(k), branch, branch + 1)
  } by {
    deep_branch_is_marked(row[k], shares[k], found, tree, bits, branch, batch.window(k))
  }
}

// The branches before this one are marked in all the windows, and this one in the first batches.
spec fn is_located_up_to(
  marks: Marks,
  tree: ActionTree,
  bits: u64,
  windows: Windows,
  branch: Int,
  batch_count: Int,
) -> Bool {
  marks.words.size == windows.total and every window in 0..windows.total {
    if windows.visits(window) {
      marks_symbols(
        marks.at(window),
        tree,
        bits,
        window,
        0,
        branch + Int(windows.reaches(window, batch_count)),
      )
    } else {
      marks.at(window) == 0
    }
  }
}

// Counting the window's events of the same branch gives an event's rank in that branch.
proof fn ranks_event(root: Root, slot: Int, branch: Int, alike: u64) {
  spec (window, bit) = (slot / 64, slot % 64)

  require slot >= 0, branch == branch_at(root, slot)
  require alike == with_code(root[0].at(window), root[1].at(window), root[2].at(window), branch)

  claim rank_at(root, branch, slot)
    == rank_at(root, branch, 64 * window) + (alike & low_bits(bit)).count_ones()

  bit_counts.counts_below(alike, bit)
  ranks_in_window(root, branch, window, bit)
}

proof fn spare_bits_are_ignored(branch: Branch, bits: Int, leaf: Int) {
  require 0 <= bits < 8
  claim if leaf == bits % (1 << depth_of(branch)) and leaf < branches[branch].size {
    actions_by_symbol[8 * branch + bits] == branches[branch][leaf]
  }
}
