// Writes a block's actions as the tree's bit vectors.
part of action_tree

// Adds the root's bit vectors, with a word for each window, and then each branch's. `actions` has
// each one's position in `Action.all`.
pub simd fn write(edit bytes: List<u8>, actions: [u8], spans: [Span]) {
  var codes = List<u8>()
  codes.reserve(actions.size + 128)
  codes.extend(actions)
  codes.grow_to(actions.size.round_up(64) + 64, 0)
  for first in 0..codes.size by 64 {
    edit part = codes[first..][..64]
    var row = [u8(0); 64]
    for k in 0..64 { row[k] = symbols[part[k] & 31] }
    for k in 0..64 { part[k] = row[k] }
  }

  root_start = bytes.size
  for level in 0..root_depth { write_plane(edit bytes, codes, 3 + level, spans) }

  var leaves = List<u8>()
  for level in 0..root_depth { write_plane(edit leaves, codes, level, spans) }

  root = split_in_three(bytes[root_start..], 8 * spans.size)
  bytes.extend(branch_levels(root, split_in_three(leaves, 8 * spans.size)))
}

// Returns each branch's bit vectors, given those of every event's branch and leaf.
simd fn branch_levels(root: [SavedBits; 3], leaves: [SavedBits; 3]) -> List<u8> {
  window_count = root[0].word_count()
  var bytes = List<u8>()
  var shares = List.filled(window_count, u64(0)), sizes = List.filled(window_count, u64(0))
  var words = List.filled(window_count + 1, u64(0))
  for branch in first_deep_branch..branch_count {
    for level in leaves[..depth_of(branch)] {
      for first in 0..window_count by lanes {
        (low, middle, high) = (root[0].row(first), root[1].row(first), root[2].row(first))
        members = row_of(k => with_code(low[k], middle[k], high[k], branch))
        packed = extract(level.row(first), members)
        edit own_shares = shares[first..][..lanes]
        edit own_sizes = sizes[first..][..lanes]
        for k in 0..lanes {
          (own_shares[k], own_sizes[k]) = (packed[k], u64(members[k].count_ones()))
        }
      }

      size = join_bits(shares, sizes, edit words)
      for word in words[..size / 64 + 1] { bytes.put_le64(word) }
    }
  }

  bytes
}

// Puts the low `sizes[n]` bits of each `shares[n]` end to end, and returns how many there are. It
// has no branches, since where the words end can't be foreseen.
inline fn join_bits(shares: [u64], sizes: [u64], edit words: [u64]) -> Size {
  require sizes.size == shares.size

  var size = u64(0), word = u64(0)
  for n in 0..shares.size {
    moved = shares[n].rotate_left(Int(size & 63))
    overflow = moved & low_bits(Int(size & 63))
    word |= moved ^ overflow
    words[Int(size / 64)] = word
    is_full = ((size & 63) +% sizes[n]) >> 6
    word = (word & (is_full -% 1)) | overflow
    size +%= sizes[n]
  }

  words[Int(size / 64)] = word
  Int(size)
}
