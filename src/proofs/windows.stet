// Why a search visits each window that it needs, and none twice.
part of windows

// Visiting the windows adds up the amounts of them all, if those that are left out have none.
pub proof fn visits_add_up(windows: Windows, amounts: [Int]) {
  require amounts.size == windows.total, (amounts.last() else 0) == 0
  require every window in 0..amounts.size { amounts[window] == 0 or windows.visits(window) }
  claim sums.picked_sum(amounts, windows.order(), windows.order().size) == amounts.sum()

  sums.picks_add_up(amounts, windows.order())
}

pub proof fn batch_adds_up(windows: Windows, amounts: [Int], index: Int, row: Row) {
  spec (order, first) = (windows.order(), lanes * index)

  require amounts.size == windows.total, index >= 0, first + lanes <= order.size
  require every k in 0..lanes { row[k] == amounts[order[first + k]] }

  claim sums.picked_sum(amounts, order, first + lanes)
    == sums.picked_sum(amounts, order, first) + rows.total(row)
}

// The first `count` picks are in order, and are those below `end` that have a mark.
spec fn picks_marked(picked: [u32], count: Int, marks: Marks, end: Int) -> Bool {
  0 <= count <= picked.size
    and (every at in 0..count { picked[at] < end })
    and (every later in 0..count {
      every earlier in 0..later { picked[earlier] < picked[later] }
    })
    and every window in 0..end {
      marks.at(window) == 0 or any at in 0..count { picked[at] == window }
    }
}

// The first `count` of these are the first set bits of `byte`.
spec fn lists_bits(byte: u64, positions: [u32; lanes], count: Int) -> Bool {
  count <= lanes and every n in 0..count {
    positions[n] < lanes and has_bit(byte, positions[n]) and ones_below(byte, positions[n]) == n
  }
}

proof fn lists_every_bit(byte: u8, positions: [u32; lanes]) {
  require lists_bits(byte, positions, ones_below(byte, lanes))
  claim byte.count_ones() == ones_below(byte, lanes)
  claim every later in 0..byte.count_ones() {
    every earlier in 0..later { positions[earlier] < positions[later] }
  }

  claim every bit in 0..lanes {
    if has_bit(byte, bit) {
      ones_below(byte, bit) < byte.count_ones() and positions[ones_below(byte, bit)] == bit
    }
  }
}

proof fn picks_a_row(
  before: [u32],
  after: [u32],
  count: Int,
  marks: Marks,
  first: Int,
  byte: u8,
  positions: [u32; lanes],
) {
  require picks_marked(before, count, marks, first), first >= 0, count + lanes <= after.size
  require lists_bits(byte, positions, ones_below(byte, lanes))
  require every k in 0..lanes { has_bit(byte, k) == (marks.at(first + k) != 0) }
  require every at in 0..count { after[at] == before[at] }
  require every at in count..count + byte.count_ones() {
    at - count < lanes and after[at] == first + positions[at - count]
  }

  claim picks_marked(after, count + byte.count_ones(), marks, first + lanes)

  lists_every_bit(byte, positions)
}
