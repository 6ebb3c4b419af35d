// A window is up to 63 events in a row, which have a bit each in one word of a bit vector. An event
// is named by its slot, which is 64 times its window's number, plus its bit.
//
// A search visits windows eight at a time, and leaps over those that can't have a match.
part proofs/marks, proofs/windows

import ./bit_counts { ones_below }
import ./rows { Row, lanes, low_bits, row_of }
import ./sums

pub const window_capacity = 63

// Returns the slot of a possession's next event. A window's last slot never has one.
pub inline fn next_slot(slot: Size) -> Size { slot + 1 + Int(slot % 64 == window_capacity - 1) }

// Returns how many events of a possession come after the one at `first`, up to and including
// `last`.
pub inline fn events_apart(first: Size, last: Size) -> Int {
  (last - last / 64) - (first - first / 64)
}

// A bit vector, in place in the bytes that were read from a file.
pub data SavedBits { bytes: [u8] }

// Claims read a bit vector as if zeros lay on both sides of it.
pub spec fn SavedBits.at(self, window: Int) -> u64 {
  if 0 <= window < @bytes.size / 8 { @bytes.load_le64(8 * window) } else { 0 }
}

pub spec fn SavedBits.has(self, slot: Int) -> Bool {
  slot >= 0 and has_bit(@at(slot / 64), slot % 64)
}

pub inline fn SavedBits.word_count(self) -> Size { @bytes.size / 8 }

pub inline fn SavedBits.word(self, index: Int) -> u64 { @bytes.load_le64(8 * index) }

pub inline fn SavedBits.row(self, first: Int) -> Row {
  claim every k in 0..lanes { result[k] == @at(first + k) }

  part = @bytes[8 * first..][..8 * lanes]
  row_of(k => part.load_le64(8 * k))
}

pub inline fn SavedBits.load(self, batch: Batch) -> Row {
  claim every k in 0..lanes { result[k] == @at(batch.window(k)) }

  if batch.is_whole_row() { return @row(batch.first) }
  picked = batch.picked[..lanes]
  row_of(k => @word(picked[k]))
}

// A bit for each slot, which is set if its event is of interest.
pub data Marks { words: List<u64> }

pub spec fn Marks.at(self, window: Int) -> u64 { @words.get(window) else 0 }

pub spec fn Marks.has(self, slot: Int) -> Bool { slot >= 0 and has_bit(@at(slot / 64), slot % 64) }

// How many marks come before a slot.
pub spec fn Marks.rank(self, slot: Int) -> Int {
  decreases slot
  claim 0 <= result <= max(slot, 0)

  if slot <= 0 { 0 } else { @rank(slot - 1) + Int(@has(slot - 1)) }
}

pub fn Marks.new(window_count: Size) -> Marks {
  claim result.words.size == window_count and every word in result.words { word == 0 }

  Marks { words: List.filled(window_count, u64(0)) }
}

pub fn Marks.mark(edit self, slot: Size) {
  claim @words.size == old @words.size
  claim every other in 0..64 * @words.size {
    @has(other) == (other == slot or (old self).has(other))
  }

  @words[slot / 64] |= u64(1) << (slot % 64)
}

// Takes away the marks that `other` doesn't have.
pub simd fn Marks.keep(edit self, other: Marks) {
  require other.words.size == @words.size
  claim @words.size == old @words.size
  claim every window in 0..@words.size { @at(window) == (old self).at(window) & other.at(window) }

  for window in 0..@words.size { @words[window] &= other.words[window] }
}

pub simd fn Marks.total(self) -> Size {
  claim result == @rank(64 * @words.size)

  var count = u64(0)
  for window, word in @words {
    proof ranks_by_word(self, window)
    count +%= u64(word.count_ones())
  }

  Int(count)
}

// Returns the marked slots, in order.
pub simd fn Marks.slots(self) -> List<Size> {
  claim every slot in result { @has(slot) }
  claim every slot in 0..64 * @words.size {
    if @has(slot) { result.has(slot) }
  }

  claim every later in 0..result.size {
    every earlier in 0..later { result[earlier] < result[later] }
  }

  total = @total()
  var slots: List<Size> = List.filled(total + 8, 0), count = 0
  for window, word in @words {
    invariant count == @rank(64 * window) and lists_marks(self, slots, count)

    proof ranks_by_word(self, window)

    // It writes several whether they're there or not, since how many there are can't be foreseen.
    if total < @words.size / 8 and word == 0 { continue }
    var left = word
    loop {
      invariant is_rest_of(left, word) and lists_marks(self, slots, count)
      invariant count + left.count_ones() == @rank(64 * (window + 1))

      spec (listed, waiting) = (count, left.count_ones())
      edit part = slots[count..][..8]
      count += min(left.count_ones(), 8)
      for k in 0..8 {
        invariant is_rest_of(left, word) and left.count_ones() == max(waiting - k, 0)
        invariant every n in 0..min(k, waiting) { @has(part[n]) and @rank(part[n]) == listed + n }

        proof takes_lowest(self, window, left)
        part[k] = 64 * window + left.trailing_zeros()
        left &= left -% 1
      }

      if left == 0 { break }
    }
  }

  slots.truncate(total)
  proof lists_every_mark(self, slots)
  slots
}

pub inline fn Marks.load(self, batch: Batch) -> Row {
  claim every k in 0..lanes { result[k] == @at(batch.window(k)) }

  if batch.is_whole_row() {
    part = @words[batch.first..][..lanes]
    return row_of(k => part[k])
  }

  picked = batch.picked[..lanes]
  row_of(k => @words[picked[k]])
}

pub inline fn Marks.store(edit self, batch: Batch, row: Row) {
  claim @words.size == old @words.size
  claim every window in 0..@words.size {
    if batch.has(window) {
      any k in 0..lanes { batch.window(k) == window and @at(window) == row[k] }
    } else {
      @at(window) == (old self).at(window)
    }
  }

  if batch.is_whole_row() {
    edit part = @words[batch.first..][..lanes]
    for k in 0..lanes { part[k] = row[k] }
  } else {
    picked = batch.picked[..lanes]
    for k in 0..lanes { @words[picked[k]] = row[k] }
  }
}

pub inline fn Marks.add(edit self, batch: Batch, row: Row) {
  claim @words.size == old @words.size
  claim every window in 0..@words.size {
    if batch.has(window) {
      any k in 0..lanes {
        batch.window(k) == window and @at(window) == (old self).at(window) | row[k]
      }
    } else {
      @at(window) == (old self).at(window)
    }
  }

  earlier = @load(batch)
  @store(batch, row_of(k => earlier[k] | row[k]))
}

// Returns the first marked slot in `start..end`.
pub inline fn Marks.first(self, start: Size, end: Size) -> Size? {
  claim if result is some(slot) { start <= slot < end and @has(slot) }
  claim every slot in start..(result else end) { not @has(slot) }

  if start >= end { return none }
  var window = start / 64, bits = @words[window] & ~low_bits(start % 64)
  while bits == 0 {
    invariant window >= start / 64 and every slot in start..64 * window { not @has(slot) }
    invariant every bit in 0..64 {
      has_bit(bits, bit) == (has_bit(@at(window), bit) and 64 * window + bit >= start)
    }

    window += 1
    if 64 * window >= end { return none }
    bits = @words[window]
  }

  slot = 64 * window + bits.trailing_zeros()
  if slot < end { slot } else { none }
}

// Returns the last marked slot in `start..end`.
pub inline fn Marks.last(self, start: Size, end: Size) -> Size? {
  claim if result is some(slot) { start <= slot < end and @has(slot) }
  claim every slot in start..end {
    if @has(slot) { result is some(last) and slot <= last }
  }

  if start >= end { return none }
  var window = end / 64, bits = @words[window] & low_bits(end % 64)
  while bits == 0 {
    invariant 0 <= window <= end / 64 and every slot in 64 * (window + 1)..end { not @has(slot) }
    invariant every bit in 0..64 {
      has_bit(bits, bit) == (has_bit(@at(window), bit) and 64 * window + bit < end)
    }

    if 64 * window <= start { return none }
    window -= 1
    bits = @words[window]
  }

  slot = 64 * window + 63 - bits.leading_zeros()
  if slot >= start { slot } else { none }
}

// Returns how many slots in `start..end` are marked.
pub inline fn Marks.count(self, start: Size, end: Size) -> Size {
  claim if start <= end { result == @rank(end) - @rank(start) }

  proof {
    ranks_by_mask(self, start)
    ranks_by_mask(self, end)
  }

  var count = (@words[end / 64] & low_bits(end % 64)).count_ones()
  for window in start / 64..end / 64 {
    invariant count
      == @rank(end) - @rank(64 * (end / 64)) + @rank(64 * window) - @rank(64 * (start / 64))

    proof ranks_by_word(self, window)
    count += @words[window].count_ones()
  }

  count - (@words[start / 64] & low_bits(start % 64)).count_ones()
}

// Eight windows: those in `picked`, or if that's empty, the eight from `first` on.
pub data Batch { first: Size, picked: [u32] }

pub inline fn Batch.is_whole_row(self) -> Bool { @picked.is_empty() }

// The window that's in a lane.
pub spec fn Batch.window(self, lane: Int) -> Int {
  if @picked.is_empty() { @first + lane } else { Int(@picked.get(lane) else 0) }
}

pub spec fn Batch.has(self, window: Int) -> Bool {
  any k in 0..lanes { @window(k) == window }
}

// The windows that a search still has to visit, out of a block's `total`.
pub type Windows { pub readonly total: Size, picked: List<u32>? = none }
  claim @total % lanes == 0
  // They're visited in order, and only the last window can come twice.
  claim if @picked is some(picked) {
    picked.size % lanes == 0
      and (every window in picked { window < @total })
      and every later in 0..picked.size {
        every earlier in 0..later {
          picked[earlier] < picked[later] or picked[later] == @total - 1
        }
      }
  }

// The windows, as they're visited.
pub spec fn Windows.order(self) -> [Int] {
  opaque

  claim every window in result { 0 <= window < @total }
  claim result.size <= 1 << 56

  if @picked is some(picked) { picked.map(window => Int(window)) } else { range_list(0, @total) }
}

// The window is in one of the first few batches.
pub spec fn Windows.reaches(self, window: Int, batch_count: Int) -> Bool {
  any at in 0..min(lanes * batch_count, @order().size) { @order()[at] == window }
}

pub spec fn Windows.visits(self, window: Int) -> Bool { @order().has(window) }

// Every mark is in a window that's visited, and none is in the last, which can come twice.
pub spec fn Windows.cover(self, marks: Marks) -> Bool {
  marks.at(@total - 1) == 0
    and every window in 0..@total { marks.at(window) == 0 or @visits(window) }
}

// The last window has to be empty, as it's used to fill up the last batch.
pub fn Windows.all(total: Size) -> Windows {
  require total % lanes == 0
  claim result.total == total and every window in 0..total { result.visits(window) }

  Windows { total }
}

pub inline fn Windows.batch_count(self) -> Size {
  claim lanes * result == @order().size

  (@picked?.size else @total) / lanes
}

pub inline fn Windows.batch(self, index: Size) -> Batch {
  claim result.first == lanes * index
  claim if lanes * (index + 1) <= @order().size {
    every k in 0..lanes { result.window(k) == @order()[lanes * index + k] }
  }

  claim if lanes * (index + 1) <= @order().size {
    every window in 0..@total {
      @reaches(window, index + 1) == (@reaches(window, index) or result.has(window))
    }
  }

  first = lanes * index
  Batch { first, picked: if @picked is some(picked) { picked[first..][..lanes] } else { [] } }
}

// For each byte, the positions of its set bits come first.
const set_bits: [[u32; lanes]; 256] = list_set_bits()

fn list_set_bits() -> [[u32; lanes]; 256] {
  claim every byte in 0..256 {
    lists_bits(u64(byte), result[byte], ones_below(u64(byte), lanes))
  }

  var all = [[u32(0); lanes]; 256]
  for byte in 0..256 {
    var count = 0
    for bit in 0..lanes {
      invariant count == ones_below(u64(byte), bit) and lists_bits(u64(byte), all[byte], count)

      all[byte][count] = u32(bit)
      count += (byte >> bit) & 1
    }
  }

  all
}

// Leaves out the windows that have no mark. While over a third of all windows have one it keeps
// them all, since whole rows are that much quicker to load than picked windows.
pub simd fn Windows.narrow(edit self, marks: Marks) {
  claim @total == old @total
  claim every window in 0..@total {
    if (old self).visits(window) and marks.at(window) != 0 { @visits(window) }
  }

  claim every window in 0..@total - 1 {
    if @visits(window) { (old self).visits(window) }
  }

  var kept = if @picked is some(picked) {
    keep_marked(picked, marks, @total)
  } else {
    var marked = 0
    for word in marks.words { marked += Int(word != 0) }
    if marked > @total / 3 { return }
    pick_marked(marks, marked, @total)
  }

  kept.grow_to(kept.size.round_up(lanes), u32(@total - 1))
  @picked = kept
}

inline fn keep_marked(picked: [u32], marks: Marks, total: Size) -> List<u32> {
  proved require every later in 0..picked.size {
    every earlier in 0..later {
      picked[earlier] < picked[later] or picked[later] == total - 1
    }
  }

  claim every window in result { picked.has(window) }
  claim every window in picked { marks.at(window) == 0 or result.has(window) }
  claim every later in 0..result.size {
    every earlier in 0..later {
      result[earlier] < result[later] or result[later] == total - 1
    }
  }

  var kept = List.filled(picked.size, u32(0)), count = 0
  for window in picked {
    kept[count] = window
    count += Int(marks.words[window] != 0)
  }

  kept.truncate(count)
  kept
}

// Returns the windows that have a mark, which are `marked` of the `total`.
inline fn pick_marked(marks: Marks, marked: Int, total: Size) -> List<u32> {
  proved require total % lanes == 0
  claim picks_marked(result, result.size, marks, total)

  var picked = List.filled(marked + lanes, u32(0)), count = 0
  for row in 0..total / lanes {
    // The rows so far have been picked exactly.
    invariant picks_marked(picked, count, marks, lanes * row)

    first = lanes * row
    part = marks.words[first..][..lanes]
    var has_marks = u8(0)
    for k in 0..lanes {
      has_marks |= if part[k] != 0 { u8(1) << k } else { 0 }
    }

    spec before = picked
    edit room = picked[count..][..lanes]
    for k in 0..lanes { room[k] = u32(first) +% set_bits[has_marks][k] }
    proof lists_every_bit(has_marks, set_bits[has_marks])
    proof picks_a_row(before, picked, count, marks, first, has_marks, set_bits[has_marks])
    count += has_marks.count_ones()
  }

  picked.truncate(count)
  picked
}
