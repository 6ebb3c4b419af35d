// Words and lemmas for claims about the bits of a word. None of this is compiled.

// How many of the bits below `end` are set.
pub spec fn ones_below(word: u64, end: Int) -> Int {
  decreases end
  claim 0 <= result <= max(end, 0)

  if end <= 0 { 0 } else { ones_below(word, end - 1) + Int(has_bit(word, end - 1)) }
}

// The same, as the code works it out.
pub spec fn masked_count(word: u64, end: Int) -> Int {
  require 0 <= end < 64

  (word & ((u64(1) << end) - 1)).count_ones()
}

proof fn masked_count_grows(word: u64, end: Int) {
  require 0 <= end < 63
  claim masked_count(word, end + 1) == masked_count(word, end) + Int(has_bit(word, end))
}

pub proof fn counts_below(word: u64, end: Int) {
  require 0 <= end < 64
  claim masked_count(word, end) == ones_below(word, end)

  if end > 0 {
    counts_below(word, end - 1)
    masked_count_grows(word, end - 1)
  }
}

pub proof fn counts_all(word: u64) { claim word.count_ones() == ones_below(word, 64) }

// Shifting out the bits above `bit` counts those up to it.
pub proof fn counts_up_to(word: u64, bit: Int) {
  require 0 <= bit < 64
  claim (word <<% (63 - bit)).count_ones() == ones_below(word, bit + 1)

  prove (word <<% (63 - bit)).count_ones() == masked_count(word, bit) + Int(has_bit(word, bit))

  counts_below(word, bit)
}

pub proof fn ones_grow(word: u64, start: Int, end: Int) {
  require start <= end
  decreases end - start
  claim 0 <= ones_below(word, end) - ones_below(word, start) <= end - start

  if start < end { ones_grow(word, start, end - 1) }
}

// `part` has `size` of the word's bits, from `start` on.
pub spec fn is_part(part: u64, word: u64, start: Int, size: Int) -> Bool {
  every bit in 0..size { has_bit(part, bit) == has_bit(word, start + bit) }
}

pub proof fn ones_of_part(part: u64, word: u64, start: Int, size: Int) {
  require start >= 0, size >= 0, is_part(part, word, start, size)
  decreases size
  claim ones_below(word, start + size) == ones_below(word, start) + ones_below(part, size)

  if size > 0 { ones_of_part(part, word, start, size - 1) }
}

// Among the lowest `size` bits, `spread` has bit n of `packed` at the nth set bit of `mask`.
pub spec fn is_spread(spread: u64, packed: u64, mask: u64, size: Int) -> Bool {
  every bit in 0..size {
    has_bit(spread, bit) == (has_bit(mask, bit) and has_bit(packed, ones_below(mask, bit)))
  }
}

pub proof fn bits_of_bytes(word: u64, bit: Int) {
  require 0 <= bit < 64
  claim has_bit(word, bit) == has_bit(byte_of(word, bit / 8), bit % 8)
}

pub proof fn counts_just_below(word: u64, end: Int) {
  require 0 <= end <= 64, every bit in end..64 { not has_bit(word, bit) }
  decreases 64 - end
  claim word.count_ones() == ones_below(word, end)

  if end < 64 { counts_just_below(word, end + 1) } else { counts_all(word) }
}

// A number's bits below `end` are worth those below the highest of them, and that one.
pub proof fn low_bits_add_up(word: u64, end: Int) {
  require 0 <= end < 63
  claim word & ((u64(1) << (end + 1)) - 1)
    == (word & ((u64(1) << end) - 1)) + if has_bit(word, end) { 1 << end } else { 0 }
}

pub proof fn ones_stay(word: u64, start: Int, end: Int) {
  require start <= end, every bit in start..end { not has_bit(word, bit) }
  decreases end - start
  claim ones_below(word, end) == ones_below(word, start)

  if start < end { ones_stay(word, start, end - 1) }
}

pub proof fn are_apart(word: u64, other: u64) {
  require every bit in 0..64 { not (has_bit(word, bit) and has_bit(other, bit)) }
  claim word & other == 0 by bits
}
