// Times all the stretches in a batch of windows at once, and compares their times with a bound.
//
// Each saved bit of a stretch's first tick makes the stretch's own leaps to its last event, where
// the two are subtracted. The higher bits of the time follow from how often the saved ones wrapped.
part proofs/stopwatch

import ./bit_counts { ones_below }
import ./clock_bits { ClockBits, PlaneCount, is_less, saved_bits }
import ./leaps { Course, Leap, carries, cursor_is_clear, cursor_lands, departure }
import ./possession_bits { has_event }
import ./rows { Lane, Row, lanes, row_of }
import ./windows { Batch, SavedBits, window_capacity }

// A number of ticks, ready to be compared with times.
pub type Bound {
  pub readonly ticks: Int,
  // For each plane, 1s if the number doesn't have that bit.
  missing_bits: List<u64>,
  // The rest of the number. No stretch's is more than a window's capacity.
  high: Int,
}
  claim @ticks >= 0 and @missing_bits.size <= 56
  claim @high == min(@ticks >> @missing_bits.size, window_capacity)
  claim every plane, missing in @missing_bits {
    missing == if (@ticks >> plane) & 1 == 1 { 0 } else { u64.max_value() }
  }

pub fn Bound.of(ticks: Int, plane_count: PlaneCount) -> Bound {
  require ticks >= 0
  claim result.ticks == ticks

  Bound {
    ticks,
    missing_bits: List.filled_by(plane_count, plane => u64((ticks >> plane) & 1) -% 1),
    high: min(ticks >> plane_count, window_capacity),
  }
}

// The marks in all of these are at the stretches' last events.
pub type Stopwatch {
  // The low bits of the times, and where working them out had to borrow from the high ones.
  low_bits: List<Row>,
  borrows: Row = rows.zeros,
  // Item n marks the stretches in which the clock wrapped n times, and `wraps` says where it did.
  by_wraps: List<Row>,
  wraps: ProofOnly<Row> = proof_only(rows.zeros),
}

// A lane has the times of the course's stretches in this window.
pub spec fn Stopwatch.has_timed(
  self,
  clock: ClockBits,
  course: Course,
  window: Int,
  lane: Lane,
) -> Bool {
  last = course.wanted.size - 1
  last >= 0
    and @low_bits.size == clock.planes.size
    and has_subtracted(
      @low_bits,
      @borrows[lane],
      lane,
      clock.planes,
      clock.planes.size,
      course,
      window,
      last,
    )
    and marks_drops(@wraps[lane], clock.planes, clock.planes.size, window)
    and (every count, cursors in @by_wraps {
      have_passed(cursors[lane], count, @wraps[lane], course, window, last)
    })
}

// Its times can be compared with any bound up to `greatest`.
pub fn Stopwatch.new(greatest: Bound) -> Stopwatch {
  Stopwatch {
    low_bits: List.filled(greatest.missing_bits.size, rows.zeros),
    by_wraps: List.filled(greatest.high + 2, rows.zeros),
  }
}

// Times the stretches that begin at `firsts` and make these leaps. From the lowest plane up, it
// subtracts each stretch's first tick from its last, and notes where the clock drops, which is a
// wrap.
pub inline fn Stopwatch.time(
  edit self,
  clock: ClockBits,
  batch: Batch,
  firsts: Row,
  leaps: [Leap],
  course: ProofOnly<Course>,
) {
  require clock.planes.size == @low_bits.size
  proved require course.is_run_by(firsts, leaps, batch)
  claim every k in 0..lanes { @has_timed(clock, course, batch.window(k), k) }

  var wraps = rows.zeros, borrows = rows.zeros
  for index, plane in clock.planes {
    invariant have_planes(@low_bits, borrows, wraps, clock.planes, index, course, batch)

    bits = plane.load(batch)
    began = carry_along(bits, firsts, leaps, proof_only(batch), course)

    // The prover needs the old rows, to see that writing this plane leaves the lower ones alone.
    spec before = @low_bits
    @low_bits[index] = row_of(k => bits[k] ^ began[k] ^ borrows[k])
    proof times_plane(before, @low_bits, borrows, wraps, began, clock.planes, index, course, batch)
    borrows = row_of(k => is_less(bits[k], began[k], borrows[k]))
    wraps = row_of(k => is_less(bits[k], bits[k] <<% 1, wraps[k]))
  }

  (@borrows, @wraps) = (borrows, proof_only(wraps))
  count_wraps(edit @by_wraps, wraps, firsts, leaps, proof_only(batch), course)
}

// Returns each stretch's first bit of these, at its last event.
inline fn carry_along(
  bits: Row,
  firsts: Row,
  leaps: [Leap],
  batch: ProofOnly<Batch>,
  course: ProofOnly<Course>,
) -> Row {
  proved require course.is_run_by(firsts, leaps, batch)
  claim all_carry_bits(result, bits, course, batch, leaps.size)

  var began = row_of(k => bits[k] & firsts[k])
  for step, leap in leaps {
    proof leap_carries_bits(leap, began, bits, course, batch, step)
    began = leap.carry(began)
  }

  began
}

// A cursor stops at each wrap, and goes on among those that have passed one more. Those that have
// passed too many for any bound are dropped.
inline fn count_wraps(
  edit by_wraps: [Row],
  wraps: Row,
  firsts: Row,
  leaps: [Leap],
  batch: ProofOnly<Batch>,
  course: ProofOnly<Course>,
) {
  proved require course.is_run_by(firsts, leaps, batch)
  claim every count, cursors in by_wraps {
    all_have_passed(cursors, count, wraps, course, batch, leaps.size)
  }

  for count in 0..by_wraps.size {
    by_wraps[count] = if count == 0 { firsts } else { rows.zeros }
  }

  for step, leap in leaps {
    // Before each leap, item n has just the cursors that have passed n wraps.
    invariant every count, cursors in by_wraps {
      all_have_passed(cursors, count, wraps, course, batch, step)
    }

    proof none_begin_on_a_wrap(wraps, course, batch, step)
    open = row_of(k => leap.through[k] & ~wraps[k])
    var on_a_wrap = rows.zeros
    for count in 0..by_wraps.size {
      cursors = by_wraps[count]
      landed = row_of(k => open[k] +% ((cursors[k] | (on_a_wrap[k] & leap.through[k])) <<% 1))
      arrived = row_of(k => ((landed[k] & ~wraps[k]) | on_a_wrap[k]) & leap.targets[k])
      proof leap_passes_wraps(leap, cursors, on_a_wrap, count, wraps, course, batch, step)
      by_wraps[count] = arrived
      on_a_wrap = row_of(k => landed[k] & wraps[k])
    }
  }
}

// Marks the stretches that take no more than the bound.
pub inline fn Stopwatch.within(
  self,
  bound: Bound,
  clock: ProofOnly<ClockBits>,
  batch: ProofOnly<Batch>,
  course: ProofOnly<Course>,
) -> Row {
  require bound.missing_bits.size == @low_bits.size
  proved require every k in 0..lanes { @has_timed(clock, course, batch.window(k), k) }
  claim every k in 0..lanes {
    course.is_timely(result[k], clock, bound.ticks, batch.window(k))
  }

  var is_over = rows.zeros
  for index, bits in @low_bits {
    invariant every k in 0..lanes { marks_over(is_over[k], @low_bits, k, index, bound.ticks) }

    missing = bound.missing_bits[index]
    is_over = row_of(k => (missing & bits[k]) | ((missing | bits[k]) & is_over[k]))
  }

  // The high bits of a time are its wraps, less any borrow.
  var fewer = rows.zeros
  for count, cursors in @by_wraps[..bound.high] {
    invariant every k in 0..lanes {
      every bit in 0..64 {
        has_bit(fewer[k], bit) == any done in 0..count { has_bit(@by_wraps[done][k], bit) }
      }
    }

    fewer = row_of(k => fewer[k] | cursors[k])
  }

  (as_many, one_more) = (@by_wraps[bound.high], @by_wraps[bound.high + 1])
  timely = row_of(k => {
    fewer[k]
      | (as_many[k] & (@borrows[k] | ~is_over[k]))
      | (one_more[k] & @borrows[k] & ~is_over[k])
  })

  proof shows_true_times(timely, self, bound, clock, course, batch)
  timely
}
