// How a bit vector's marks are counted and listed, a word at a time.
part of windows

pub proof fn ranks_in_window(marks: Marks, window: Int, bit: Int) {
  require window >= 0, 0 <= bit <= 64
  decreases bit
  claim marks.rank(64 * window + bit) == marks.rank(64 * window) + ones_below(marks.at(window), bit)

  if bit > 0 { ranks_in_window(marks, window, bit - 1) }
}

proof fn ranks_by_word(marks: Marks, window: Int) {
  require window >= 0
  claim marks.rank(64 * (window + 1)) == marks.rank(64 * window) + marks.at(window).count_ones()

  ranks_in_window(marks, window, 64)
}

proof fn ranks_by_mask(marks: Marks, slot: Int) {
  require slot >= 0
  claim marks.rank(slot)
    == marks.rank(64 * (slot / 64)) + (marks.at(slot / 64) & low_bits(slot % 64)).count_ones()

  ranks_in_window(marks, slot / 64, slot % 64)
  bit_counts.counts_below(marks.at(slot / 64), slot % 64)
}

pub proof fn ranks_grow(marks: Marks, start: Int, end: Int) {
  decreases end - start
  claim if start <= end { marks.rank(start) <= marks.rank(end) }
  claim if start < end and marks.has(start) { marks.rank(start) < marks.rank(end) }

  if start < end { ranks_grow(marks, start, end - 1) }
}

// The first `count` of these are the first marked slots.
spec fn lists_marks(marks: Marks, slots: [Size], count: Int) -> Bool {
  count <= slots.size and every n in 0..count { marks.has(slots[n]) and marks.rank(slots[n]) == n }
}

proof fn lists_every_mark(marks: Marks, slots: [Size]) {
  require lists_marks(marks, slots, slots.size), slots.size == marks.rank(64 * marks.words.size)
  claim every later in 0..slots.size {
    every earlier in 0..later { slots[earlier] < slots[later] }
  }

  claim every slot in 0..64 * marks.words.size {
    if marks.has(slot) { slots.has(slot) }
  }

  prove every slot in 0..64 * marks.words.size {
    if marks.has(slot) { slots.has(slot) }
  } by {
    ranks_grow(marks, slot, slots[marks.rank(slot)])
  }
}

// `left` is the word without some of its lowest set bits.
spec fn is_rest_of(left: u64, word: u64) -> Bool {
  opaque
  left == word & (left | (0 -% left))
}

proof fn rests(left: u64, word: u64) {
  claim is_rest_of(word, word)
  claim if is_rest_of(left, word) { is_rest_of(left & (left -% 1), word) }
  claim if is_rest_of(left, word) and left != 0 { left == word & ~low_bits(left.trailing_zeros()) }
}

proof fn takes_lowest(marks: Marks, window: Int, left: u64) {
  spec word = marks.at(window)
  spec slot = 64 * window + left.trailing_zeros()

  require window >= 0, is_rest_of(left, word)

  claim is_rest_of(left & (left -% 1), word)
  claim (left & (left -% 1)).count_ones() == max(left.count_ones() - 1, 0)
  claim if left.count_ones() > 0 {
    marks.has(slot) and marks.rank(slot) + left.count_ones() == marks.rank(64 * (window + 1))
  }

  rests(left, word)
  if left != 0 {
    spec bit = left.trailing_zeros()
    prove word.count_ones()
      == (word & low_bits(bit)).count_ones() + (word & ~low_bits(bit)).count_ones()
    ranks_by_mask(marks, slot)
    ranks_by_word(marks, window)
  }
}

pub proof fn ranks_stay(marks: Marks, start: Int, end: Int) {
  require start <= end, every slot in start..end { not marks.has(slot) }
  decreases end - start
  claim marks.rank(end) == marks.rank(start)

  if start < end { ranks_stay(marks, start, end - 1) }
}
