// Times all the stretches in a batch of windows at once, and compares their times with a bound.
//
// Each saved bit of a stretch's first tick makes the stretch's own leaps to its last event, where
// the two are subtracted. The higher bits of the time follow from how often the saved ones wrapped.
import ./clock_bits { is_less }
import ./leaps { Leap }
import ./rows { Row, lanes, row_of }
import ./windows { Batch, SavedBits, window_capacity }

// A number of ticks, ready to be compared with times.
pub type Bound {
  // For each plane, 1s if the number doesn't have that bit.
  missing_bits: List<u64>,
  // The rest of the number. No stretch's is more than a window's capacity.
  high: Int,
}

pub fn Bound.of(ticks: Int, plane_count: Int) -> Bound {
  require ticks >= 0

  Bound {
    missing_bits: List.filled_by(plane_count, plane => u64((ticks >> plane) & 1) -% 1),
    high: min(ticks >> plane_count, window_capacity),
  }
}

// The marks in all of these are at the stretches' last events.
pub type Stopwatch {
  // The low bits of the times, and where working them out had to borrow from the high ones.
  low_bits: List<Row>,
  borrows: Row = rows.zeros,
  // Item n marks the stretches in which the clock wrapped n times.
  by_wraps: List<Row>,
}

// Its times can be compared with any bound up to `greatest`.
pub fn Stopwatch.new(greatest: Bound) -> Stopwatch {
  Stopwatch {
    low_bits: List.filled(greatest.missing_bits.size, rows.zeros),
    by_wraps: List.filled(greatest.high + 2, rows.zeros),
  }
}

// Times the stretches that begin at `firsts` and make these leaps.
pub inline fn Stopwatch.time(
  edit self,
  planes: [SavedBits],
  batch: Batch,
  firsts: Row,
  leaps: [Leap],
) {
  require planes.size == @low_bits.size

  var wraps = rows.zeros, borrows = rows.zeros
  for index, plane in planes {
    bits = plane.load(batch)
    var began = row_of(k => bits[k] & firsts[k])
    for leap in leaps { began = leap.carry(began) }
    @low_bits[index] = row_of(k => bits[k] ^ began[k] ^ borrows[k])
    borrows = row_of(k => is_less(bits[k], began[k], borrows[k]))
    wraps = row_of(k => is_less(bits[k], bits[k] <<% 1, wraps[k]))
  }

  @borrows = borrows
  @count_wraps(wraps, firsts, leaps)
}

// A cursor stops at each wrap, and goes on among those that have passed one more. Those that have
// passed too many for any bound are dropped.
inline fn Stopwatch.count_wraps(edit self, wraps: Row, firsts: Row, leaps: [Leap]) {
  for count in 0..@by_wraps.size {
    @by_wraps[count] = if count == 0 { firsts } else { rows.zeros }
  }

  for leap in leaps {
    open = row_of(k => leap.through[k] & ~wraps[k])
    var on_a_wrap = rows.zeros
    for edit cursors in @by_wraps {
      landed = row_of(k => open[k] +% ((cursors[k] | (on_a_wrap[k] & leap.through[k])) <<% 1))
      cursors = row_of(k => ((landed[k] & ~wraps[k]) | on_a_wrap[k]) & leap.targets[k])
      on_a_wrap = row_of(k => landed[k] & wraps[k])
    }
  }
}

// Marks the stretches that take no more than the bound.
pub inline fn Stopwatch.within(self, bound: Bound) -> Row {
  require bound.missing_bits.size == @low_bits.size

  var is_over = rows.zeros
  for index, bits in @low_bits {
    missing = bound.missing_bits[index]
    for k in 0..lanes {
      is_over[k] = (missing & bits[k]) | ((missing | bits[k]) & is_over[k])
    }
  }

  // The high bits of a time are its wraps, less any borrow.
  var fewer = rows.zeros
  for cursors in @by_wraps[..bound.high] { fewer = row_of(k => fewer[k] | cursors[k]) }
  (as_many, one_more) = (@by_wraps[bound.high], @by_wraps[bound.high + 1])
  row_of(k => {
    fewer[k]
      | (as_many[k] & (@borrows[k] | ~is_over[k]))
      | (one_more[k] & @borrows[k] & ~is_over[k])
  })
}
