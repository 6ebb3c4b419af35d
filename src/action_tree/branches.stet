// The ways between the root, which has a bit for each slot, and a branch, which has one for each of
// its own events.
part of action_tree

// Slots that have no event look like the first branch, and are left out.
inline fn ActionTree.in_shallow_branch(self, branch: Branch, batch: Batch) -> Row {
  claim every k in 0..lanes {
    result[k] == members(@root, branch, batch.window(k)) & occupied(@starts.at(batch.window(k)))
  }

  (events, starts) = (@in_branch(branch, batch), @starts.load(batch))
  row_of(k => events[k] & occupied(starts[k]))
}

inline fn ActionTree.in_branch(self, branch: Branch, batch: Batch) -> Row {
  claim every k in 0..lanes { result[k] == members(@root, branch, batch.window(k)) }

  (low, middle, high) = (@root[0].load(batch), @root[1].load(batch), @root[2].load(batch))

  row_of(k => with_code(low[k], middle[k], high[k], branch))
}

// Returns how many events of a deep branch come before a window.
inline fn ActionTree.rank(self, branch: Branch, window: Size) -> u64 {
  claim if branch >= first_deep_branch { result == rank_at(@root, branch, 64 * window) }

  @row_ranks[window / lanes][branch] +% field(@window_ranks[window], branch)
}

// Returns a bit for each event of a deep branch, which is set if it's one of these leaves. Some
// words of zeros follow, so that a row can be read from any position.
inline fn ActionTree.at_leaves(self, branch: Branch, leaves: u8) -> Marks {
  require branch >= first_deep_branch
  claim marks_leaves(result, self, branch, leaves)

  (size, depth) = (level_words(Int(@sizes[branch])), depth_of(branch))
  var words = List.filled(size + lanes, u64(0))
  edit own = words[..size]
  for leaf in 0..1 << depth {
    invariant every index in 0..size { has_leaves(own[index], self, branch, index, leaves, leaf) }

    if (leaves >> leaf) & 1 == 0 { continue }

    // A branch with fewer than three levels is tested by its last one again.
    (second, third) = (min(1, depth - 1), depth - 1)
    code = (leaf & 1) | (((leaf >> second) & 1) << 1) | (((leaf >> third) & 1) << 2)
    (low, middle, high) = (@level(branch, 0), @level(branch, second), @level(branch, third))
    prove 0 <= code < 8 and every position in 0..64 * size {
      (@leaf_at(branch, position) == leaf)
        == (code
          == Int(low.has(position)) + 2 * Int(middle.has(position)) + 4 * Int(high.has(position)))
    }

    for index in 0..size {
      invariant every at in 0..size {
        has_leaves(own[at], self, branch, at, leaves, leaf + Int(at < index))
      }

      more = with_code(low.word(index), middle.word(index), high.word(index), code)
      prove every bit in 0..64 {
        has_bit(more, bit) == (@leaf_at(branch, 64 * index + bit) == leaf)
      }

      own[index] |= more
    }
  }

  spec unmasked = own
  own[size - 1] &= low_bits(Int(@sizes[branch] % 64))
  prove every position in 0..64 * size {
    has_bit(unmasked[position / 64], position % 64) == has_bit(leaves, @leaf_at(branch, position))
  }

  Marks { words }
}

inline fn ActionTree.level(self, branch: Branch, level: Int) -> SavedBits {
  require branch >= first_deep_branch, 0 <= level < 3
  claim result.bytes.size == 8 * (@sizes[branch] / 64 + 1)
  claim every position in 0..8 * result.bytes.size {
    result.has(position) == @level_bit(branch, level, position)
  }

  size = 8 * level_words(Int(@sizes[branch]))
  bits = SavedBits { bytes: @levels[@level_starts[branch][level]..][..size] }
  proof level_has_bits(self, branch, level, bits)
  bits
}

// `found` has a bit for each event of the branch. Returns each window's share, from its first on.
inline fn ActionTree.share(self, branch: Branch, found: Marks, batch: Batch) -> Row {
  proved require branch >= first_deep_branch and batch.first % lanes == 0
  claim every k in 0..lanes { is_share(result[k], found, self, branch, batch.window(k)) }

  if not batch.is_whole_row() {
    picked = batch.picked[..lanes]
    return row_of(k => marks_from(found, @rank(branch, picked[k])))
  }

  before = @row_ranks[batch.first / lanes][branch]
  ranks = @window_ranks[batch.first..][..lanes]
  offsets = row_of(k => before % 64 +% field(ranks[k], branch))
  proof offsets_are_ranks(offsets, self, branch, batch.first)

  near = found.words[Int(before / 64)..][..lanes + 1]
  (words, next) = (row_of(k => near[k]), row_of(k => near[k + 1]))
  shares = row_of(k => {
    index = Int((offsets[k] >> 6) & 7)
    bits_from(words[index], next[index], offsets[k])
  })

  prove every k in 0..lanes { is_share(shares[k], found, self, branch, batch.window(k)) }

  shares
}

// Returns the 64 marks from this position on.
inline fn marks_from(found: Marks, position: u64) -> u64 {
  claim every bit in 0..64 { has_bit(result, bit) == found.has(position + bit) }

  bits_from(found.words[Int(position / 64)], found.words[Int(position / 64) + 1], position)
}
