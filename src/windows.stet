// A window is up to 63 events in a row, which have a bit each in one word of a bit vector. An event
// is named by its slot, which is 64 times its window's number, plus its bit.
//
// A search visits windows eight at a time, and leaps over those that can't have a match.
part proofs/marks

import ./bit_counts { ones_below }
import ./rows { Row, lanes, low_bits, row_of }

pub const window_capacity = 63

// Returns the slot of a possession's next event. A window's last slot never has one.
pub inline fn next_slot(slot: Size) -> Size { slot + 1 + Int(slot % 64 == window_capacity - 1) }

// Returns how many steps there are from one event to a later one in the same possession.
pub inline fn steps_between(first: Size, last: Size) -> Int {
  (last - last / 64) - (first - first / 64)
}

// A bit vector, in place in the bytes that were read from a file.
pub data SavedBits { bytes: [u8] }

// Claims read a bit vector as if zeros lay on both sides of it.
pub spec fn SavedBits.at(self, window: Int) -> u64 {
  if 0 <= window < @bytes.size / 8 { @bytes.load_le64(8 * window) } else { 0 }
}

pub spec fn SavedBits.has(self, slot: Int) -> Bool {
  slot >= 0 and has_bit(@at(slot / 64), slot % 64)
}

pub inline fn SavedBits.word_count(self) -> Size { @bytes.size / 8 }

pub inline fn SavedBits.word(self, index: Int) -> u64 { @bytes.load_le64(8 * index) }

pub inline fn SavedBits.row(self, first: Int) -> Row {
  part = @bytes[8 * first..][..8 * lanes]
  row_of(k => part.load_le64(8 * k))
}

pub inline fn SavedBits.load(self, batch: Batch) -> Row {
  if batch.is_whole_row() { return @row(batch.first) }
  picked = batch.picked[..lanes]
  row_of(k => @word(picked[k]))
}

// A bit for each slot, which is set if its event is of interest.
pub data Marks { words: List<u64> }

pub spec fn Marks.at(self, window: Int) -> u64 { @words.get(window) else 0 }

pub spec fn Marks.has(self, slot: Int) -> Bool { slot >= 0 and has_bit(@at(slot / 64), slot % 64) }

// How many marks come before a slot.
pub spec fn Marks.rank(self, slot: Int) -> Int {
  decreases slot
  claim 0 <= result <= max(slot, 0)

  if slot <= 0 { 0 } else { @rank(slot - 1) + Int(@has(slot - 1)) }
}

pub fn Marks.new(window_count: Size) -> Marks { Marks { words: List.filled(window_count, u64(0)) } }

pub simd fn Marks.total(self) -> Size {
  claim result == @rank(64 * @words.size)

  var count = u64(0)
  for window, word in @words {
    invariant count == @rank(64 * window)

    proof ranks_by_word(self, window)
    count +%= u64(word.count_ones())
  }

  Int(count)
}

// Returns the marked slots, in order.
pub simd fn Marks.slots(self) -> List<Size> {
  claim every slot in result { @has(slot) }
  claim every slot in 0..64 * @words.size {
    if @has(slot) { result.has(slot) }
  }

  claim every later in 0..result.size {
    every earlier in 0..later { result[earlier] < result[later] }
  }

  total = @total()
  var slots: List<Size> = List.filled(total + 8, 0), count = 0
  for window, word in @words {
    invariant count == @rank(64 * window) and lists_marks(self, slots, count)

    proof {
      ranks_by_word(self, window)
      rests(word, word)
    }

    // It writes several whether they're there or not, since how many there are can't be foreseen.
    if total < @words.size / 8 and word == 0 { continue }
    var left = word
    loop {
      invariant is_rest_of(left, word) and lists_marks(self, slots, count)
      invariant count + left.count_ones() == @rank(64 * (window + 1))

      spec (listed, waiting) = (count, left.count_ones())
      edit part = slots[count..][..8]
      count += min(left.count_ones(), 8)
      for k in 0..8 {
        invariant is_rest_of(left, word) and left.count_ones() == max(waiting - k, 0)
        invariant every n in 0..min(k, waiting) { @has(part[n]) and @rank(part[n]) == listed + n }

        proof takes_lowest(self, window, left)
        part[k] = 64 * window + left.trailing_zeros()
        left &= left -% 1
      }

      if left == 0 { break }
    }
  }

  slots.truncate(total)
  proof lists_every_mark(self, slots)
  slots
}

pub inline fn Marks.load(self, batch: Batch) -> Row {
  if batch.is_whole_row() {
    part = @words[batch.first..][..lanes]
    return row_of(k => part[k])
  }

  picked = batch.picked[..lanes]
  row_of(k => @words[picked[k]])
}

pub inline fn Marks.store(edit self, batch: Batch, row: Row) {
  if batch.is_whole_row() {
    edit part = @words[batch.first..][..lanes]
    for k in 0..lanes { part[k] = row[k] }
  } else {
    picked = batch.picked[..lanes]
    for k in 0..lanes { @words[picked[k]] = row[k] }
  }
}

pub inline fn Marks.add(edit self, batch: Batch, row: Row) {
  earlier = @load(batch)
  @store(batch, row_of(k => earlier[k] | row[k]))
}

// Returns the first marked slot in `start..end`.
pub inline fn Marks.first(self, start: Size, end: Size) -> Size? {
  claim if result is some(slot) { start <= slot < end and @has(slot) }
  claim every slot in start..(result else end) { not @has(slot) }

  if start >= end { return none }
  var window = start / 64, bits = @words[window] & ~low_bits(start % 64)
  while bits == 0 {
    invariant window >= start / 64 and every slot in start..64 * window { not @has(slot) }
    invariant every bit in 0..64 {
      has_bit(bits, bit) == (has_bit(@at(window), bit) and 64 * window + bit >= start)
    }

    window += 1
    if 64 * window >= end { return none }
    bits = @words[window]
  }

  slot = 64 * window + bits.trailing_zeros()
  if slot < end { slot } else { none }
}

// Returns the last marked slot in `start..end`.
pub inline fn Marks.last(self, start: Size, end: Size) -> Size? {
  claim if result is some(slot) { start <= slot < end and @has(slot) }
  claim every slot in start..end {
    if @has(slot) { result is some(last) and slot <= last }
  }

  if start >= end { return none }
  var window = end / 64, bits = @words[window] & low_bits(end % 64)
  while bits == 0 {
    invariant 0 <= window <= end / 64 and every slot in 64 * (window + 1)..end { not @has(slot) }
    invariant every bit in 0..64 {
      has_bit(bits, bit) == (has_bit(@at(window), bit) and 64 * window + bit < end)
    }

    if 64 * window <= start { return none }
    window -= 1
    bits = @words[window]
  }

  slot = 64 * window + 63 - bits.leading_zeros()
  if slot >= start { slot } else { none }
}

// Returns how many slots in `start..end` are marked.
pub inline fn Marks.count(self, start: Size, end: Size) -> Size {
  claim if start <= end { result == @rank(end) - @rank(start) }

  proof {
    ranks_by_mask(self, start)
    ranks_by_mask(self, end)
  }

  var count = (@words[end / 64] & low_bits(end % 64)).count_ones()
  for window in start / 64..end / 64 {
    invariant count
      == @rank(end) - @rank(64 * (end / 64)) + @rank(64 * window) - @rank(64 * (start / 64))

    proof ranks_by_word(self, window)
    count += @words[window].count_ones()
  }

  count - (@words[start / 64] & low_bits(start % 64)).count_ones()
}

// Eight windows: those in `picked`, or if that's empty, the eight from `first` on.
pub data Batch { first: Size, picked: [u32] }

pub inline fn Batch.is_whole_row(self) -> Bool { @picked.is_empty() }

// The windows that a search still has to visit, out of a block's `total`.
pub type Windows { total: Size, picked: List<u32>? = none }

// The last window has to be empty, as it's used to fill up the last batch.
pub fn Windows.all(total: Size) -> Windows {
  require total % lanes == 0

  Windows { total }
}

pub inline fn Windows.batch_count(self) -> Size { (@picked?.size else @total) / lanes }

pub inline fn Windows.batch(self, index: Size) -> Batch {
  first = lanes * index
  Batch { first, picked: if @picked is some(picked) { picked[first..][..lanes] } else { [] } }
}

// For each byte, the positions of its set bits come first.
const set_bits: [[u32; lanes]; 256] = list_set_bits()

fn list_set_bits() -> [[u32; lanes]; 256] {
  var all = [[u32(0); lanes]; 256]
  for byte in 0..256 {
    var count = 0
    for bit in 0..lanes {
      all[byte][count] = u32(bit)
      count += (byte >> bit) & 1
    }
  }

  all
}

// Leaves out the windows that have no mark. While over a third of all windows have one it keeps
// them all, since whole rows are that much quicker to load than picked windows.
pub simd fn Windows.narrow(edit self, marks: Marks) {
  var count = 0
  if edit @picked is some(picked) {
    for index in 0..picked.size {
      window = picked[index]
      picked[count] = window
      count += Int(marks.words[window] != 0)
    }
  } else {
    var marked = 0
    for word in marks.words { marked += Int(word != 0) }
    if marked > @total / 3 { return }

    var picked = List.filled(marked + lanes, u32(0))
    for first in 0..@total by lanes {
      part = marks.words[first..][..lanes]
      var has_marks = u8(0)
      for k in 0..lanes {
        has_marks |= if part[k] != 0 { u8(1) << k } else { 0 }
      }

      edit room = picked[count..][..lanes]
      for k in 0..lanes { room[k] = u32(first) +% set_bits[has_marks][k] }
      count += has_marks.count_ones()
    }

    @picked = picked
  }

  if edit @picked is some(picked) {
    picked.truncate(count)
    picked.grow_to(count.round_up(lanes), u32(@total - 1))
  }
}
