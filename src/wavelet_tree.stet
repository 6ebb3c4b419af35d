// A row of small symbols, stored as a stack of bit vectors. It finds the first or last of any
// symbol in a range, or counts them, in a few steps for each level, however long the range is.
//
// Level 0 has the top bit of every symbol, in order. Each node sends its symbols to its left child
// if their bit is 0 and to its right child if it's 1, and the next level has those children's next
// bits, side by side. Nodes are numbered as in a heap: the root is 1, the children of n are 2n and
// 2n + 1, and the leaf of a symbol is `symbol_count + symbol`.
import ./bit_vector { BitVector }

pub const depth = 5
pub const symbol_count = 1 << depth

pub type Symbol = u8 where it < symbol_count
type Level = Int where 0 <= it < depth

// A position in a node's parent maps to a position in the node by a rank plus the node's shift.
pub type WaveletTree {
  pub readonly levels: List<BitVector>,
  pub readonly size: Size,
  shifts: [Int; 2 * symbol_count],
} where levels.size == depth

pub fn WaveletTree.of_symbols(symbols: [Symbol]) -> WaveletTree {
  var counts = [0; symbol_count]
  for symbol in symbols { counts[symbol] += 1 }

  WaveletTree.of_levels(List.filled_by(depth, level => build_level(symbols, counts, level)))
}

fn build_level(symbols: [Symbol], counts: [Int], level: Level) -> BitVector {
  // A node holds the symbols that share their top `level` bits, and follows all smaller symbols.
  low_bits = depth - level
  var next_position = List.filled_by(1 << level, prefix => counts[..prefix << low_bits].sum())
  var words = List.filled(bit_vector.word_count(symbols.size), u64(0))
  for symbol in symbols {
    edit position = next_position[symbol >> low_bits]
    words[position >> 6] |= u64((symbol >> (low_bits - 1)) & 1) << (position & 63)
    position += 1
  }

  BitVector.of_words(symbols.size, index => words[index])
}

// Any bit vectors of one size make a tree, since the nodes' bounds follow from the bits.
pub fn WaveletTree.of_levels(take levels: List<BitVector>) -> WaveletTree {
  require levels.size == depth, levels.all(level => level.size == levels[0].size)

  size = levels[0].size
  var bounds = [(0, size); 2 * symbol_count], shifts = [0; 2 * symbol_count]
  for level, bits in levels {
    for node in 1 << level..2 << level {
      (start, end) = bounds[node]
      middle = start + bits.rank(false, end) - bits.rank(false, start)
      bounds[2 * node] = (start, middle)
      bounds[2 * node + 1] = (middle, end)
      shifts[2 * node] = start - bits.rank(false, start)
      shifts[2 * node + 1] = middle - bits.rank(true, start)
    }
  }

  WaveletTree { levels, size, shifts }
}

pub fn WaveletTree.get(self, position: Size) -> Symbol {
  require position < @size

  var node = 1, at = position
  for bits in @levels {
    bit = bits.get(at)
    node = 2 * node + Int(bit)
    at = bits.rank(bit, at) + @shifts[node]
  }

  u8(node - symbol_count)
}

// Returns how often the symbol occurs in `start..end`.
pub fn WaveletTree.count(self, symbol: Symbol, start: Size, end: Size) -> Size {
  require start <= end <= @size

  @descend(symbol, end)[depth] - @descend(symbol, start)[depth]
}

// Returns the position of the symbol's first occurrence in `start..end`.
pub fn WaveletTree.first(self, symbol: Symbol, start: Size, end: Size) -> Size? {
  require start <= end <= @size

  trail = @descend(symbol, start)
  if trail[depth] == @descend(symbol, end)[depth] { return none }
  @climb(symbol, trail[depth], trail)
}

// Returns the position of the symbol's last occurrence in `start..end`.
pub fn WaveletTree.last(self, symbol: Symbol, start: Size, end: Size) -> Size? {
  require start <= end <= @size

  trail = @descend(symbol, end)
  if trail[depth] == @descend(symbol, start)[depth] { return none }
  @climb(symbol, trail[depth] - 1, trail)
}

// Where one position of the root falls at each level, on the way to a symbol's leaf.
type Trail = [Size; depth + 1]

inline fn WaveletTree.descend(self, symbol: Symbol, position: Size) -> Trail {
  var trail: Trail = [position; depth + 1]
  for level in 0..depth {
    child = child_toward(symbol, level)
    trail[level + 1] = @levels[level].rank(child & 1 == 1, trail[level]) + @shifts[child]
  }

  trail
}

// Maps a position in the symbol's leaf back to the root. A short leap lands in the same words that
// the way down passed through, so each select starts from there.
inline fn WaveletTree.climb(self, symbol: Symbol, leaf_position: Size, near: Trail) -> Size {
  var position = leaf_position
  for level in reverse 0..depth {
    child = child_toward(symbol, level)
    position = @levels[level].select(child & 1 == 1, position - @shifts[child], near[level])
  }

  position
}

// Returns the node just below this level that's on the way to the symbol's leaf.
inline fn child_toward(symbol: Symbol, level: Level) -> Int {
  (symbol_count + Int(symbol)) >> (depth - 1 - level)
}
