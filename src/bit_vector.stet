// A fixed row of bits that can count the bits before any position (rank), and find the position of
// the nth bit (select), without reading the bits in between.

// Each word sits beside its running count, so a rank costs one cache line.
type Block { bits: u64, ones_before: Size }

// The last block is never full, so that `size` itself is a position that has a rank.
pub type BitVector { blocks: List<Block>, pub readonly size: Size }

// Returns how many 64-bit words hold a vector of this many bits.
pub fn word_count(size: Size) -> Size { size / 64 + 1 }

// Bit `i` is bit `i % 64` of `word_at(i / 64)`. Bits at `size` and beyond are left out.
pub inline fn BitVector.of_words(size: Size, word_at: fn(Int) -> u64) -> BitVector {
  var blocks = List<Block>(), ones_before: Size = 0
  blocks.reserve(word_count(size))
  for index in 0..size / 64 {
    bits = word_at(index)
    blocks.push(Block { bits, ones_before })
    ones_before += bits.count_ones()
  }

  blocks.push(Block { bits: word_at(size / 64) & low_bits(size % 64), ones_before })
  BitVector { blocks, size }
}

// Returns a vector in which just the bits at these positions are set.
pub fn BitVector.of_ones(size: Size, positions: [Size]) -> BitVector {
  require positions.all(position => position < size)

  var words = List.filled(word_count(size), u64(0))
  for position in positions { words[position / 64] |= u64(1) << (position % 64) }
  BitVector.of_words(size, index => words[index])
}

pub fn BitVector.word(self, index: Size) -> u64 { @blocks[index].bits }

pub inline fn BitVector.get(self, position: Size) -> Bool {
  require position < @size

  (@blocks[position / 64].bits >> (position % 64)) & 1 == 1
}

// Returns how many of the bits before `position` are equal to `bit`.
pub inline fn BitVector.rank(self, bit: Bool, position: Size) -> Size {
  require position <= @size

  block = @blocks[position / 64]
  ones = block.ones_before + (block.bits & low_bits(position % 64)).count_ones()
  if bit { ones } else { position - ones }
}

pub inline fn BitVector.count(self, bit: Bool) -> Size { @rank(bit, @size) }

// Returns the position of the bit that's equal to `bit` and has `rank` such bits before it. There
// has to be one. `near` is a guess, which only affects the time: that grows with the logarithm of
// the guess's error.
pub inline fn BitVector.select(self, bit: Bool, rank: Size, near: Size) -> Size {
  require near <= @size

  var index = near / 64
  if not (0 <= rank - @rank_of_block(bit, index) < @matching_bits(bit, index).count_ones()) {
    index = @find_block(bit, rank, index)
  }

  index * 64 + select_in_word(@matching_bits(bit, index), rank - @rank_of_block(bit, index))
}

inline fn BitVector.rank_of_block(self, bit: Bool, index: Size) -> Int {
  ones = @blocks[index].ones_before
  if bit { ones } else { index * 64 - ones }
}

inline fn BitVector.matching_bits(self, bit: Bool, index: Size) -> u64 {
  @blocks[index].bits ^ (u64(Int(bit)) -% 1)
}

// Returns the last block that has at most `rank` such bits before it. It strides away from `near`,
// doubling each stride, until it has passed that block, and then halves the gap.
fn BitVector.find_block(self, bit: Bool, rank: Size, near: Size) -> Size {
  require rank < @count(bit)

  var low = near, high = near + 1, stride = 1
  while @rank_of_block(bit, low) > rank {
    (low, high) = (max(low - stride, 0), low)
    stride *= 2
  }

  while high < @blocks.size and @rank_of_block(bit, high) <= rank {
    (low, high) = (high, min(high + stride, @blocks.size))
    stride *= 2
  }

  while high - low > 1 {
    middle = (low + high) / 2
    if @rank_of_block(bit, middle) <= rank { low = middle } else { high = middle }
  }

  low
}

inline fn low_bits(count: Int) -> u64 {
  require 0 <= count < 64

  (u64(1) << count) - 1
}

const each_byte: u64 = 0x0101_0101_0101_0101
const top_of_each_byte: u64 = 0x8080_8080_8080_8080

// At `byte * 8 + rank`, this has the position of that set bit of the byte.
const positions_in_byte: [u8; 2048] = list_positions_in_byte()

fn list_positions_in_byte() -> [u8; 2048] {
  var positions = [u8(0); 2048]
  for byte in 0..256 {
    var rank = 0
    for position in 0..8 {
      if (byte >> position) & 1 == 1 {
        positions[byte * 8 + rank] = u8(position)
        rank += 1
      }
    }
  }

  positions
}

// Returns the position of the set bit that has `rank` set bits below it. It has no branches: it
// keeps a running count in each byte of a word, and compares all eight with `rank` at once.
inline fn select_in_word(word: u64, rank: Int) -> Size {
  require 0 <= rank < word.count_ones()

  pairs = word -% ((word >> 1) & 0x5555_5555_5555_5555)
  nibbles = (pairs & 0x3333_3333_3333_3333) +% ((pairs >> 2) & 0x3333_3333_3333_3333)
  running_counts = ((nibbles +% (nibbles >> 4)) & 0x0f0f_0f0f_0f0f_0f0f) *% each_byte

  bytes_passed =
    (((u64(rank) *% each_byte) | top_of_each_byte) -% running_counts) & top_of_each_byte
  shift = bytes_passed.count_ones() * 8
  rank_in_byte = rank - Int(((running_counts <<% 8) >> shift) & 0xff)
  shift + positions_in_byte[Int((word >> shift) & 0xff) * 8 + rank_in_byte]
}
