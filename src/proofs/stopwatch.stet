// Why the times that a stopwatch works out, a bit at a time, are those between the events' ticks.
part of stopwatch

// The number that a lane's bit has in the first `count` rows.
spec fn number_in(planes: [Row], count: Int, lane: Lane, bit: Int) -> Int {
  decreases count
  claim 0 <= result < 1 << max(count, 0)

  if count <= 0 { return 0 }
  is_set = count <= planes.size and has_bit(planes[count - 1][lane], bit)
  number_in(planes, count - 1, lane, bit) + if is_set { 1 << (count - 1) } else { 0 }
}

proof fn number_is_kept(planes: [Row], others: [Row], count: Int, lane: Lane, bit: Int) {
  require 0 <= count <= planes.size, others.size == planes.size
  require every index in 0..count { others[index][lane] == planes[index][lane] }
  decreases count
  claim number_in(others, count, lane, bit) == number_in(planes, count, lane, bit)

  if count > 0 { number_is_kept(planes, others, count - 1, lane, bit) }
}

// `began` has each cursor of this step whose first event has a bit in `bits`.
spec fn carries_bits(began: u64, bits: u64, course: Course, window: Int, step: Int) -> Bool {
  every bit in 0..64 {
    has_bit(began, bit)
      == (has_bit(course.cursors(window, step), bit)
        and has_bit(bits, course.origin(window, step, bit)))
  }
}

proof fn carries_bits_on(began: u64, bits: u64, course: Course, window: Int, step: Int) {
  require step >= 0, carries_bits(began, bits, course, window, step)

  spec through = course.through(window, step)
  spec landed = (through +% (began <<% 1)) & course.targets(window, step)
  claim carries_bits(landed, bits, course, window, step + 1)

  bit_counts.are_apart(through, began)
  prove every bit in 0..64 {
    has_bit(landed, bit)
      == (has_bit(course.cursors(window, step + 1), bit)
        and has_bit(bits, course.origin(window, step + 1, bit)))
  } by {
    cursor_lands(course, window, step, bit)
    carries(through, began, bit)
  }
}

spec fn all_carry_bits(began: Row, bits: Row, course: Course, batch: Batch, step: Int) -> Bool {
  every k in 0..lanes {
    carries_bits(began[k], bits[k], course, batch.window(k), step)
  }
}

proof fn leap_carries_bits(
  leap: Leap,
  began: Row,
  bits: Row,
  course: Course,
  batch: Batch,
  step: Int,
) {
  require step >= 0,
    course.takes(leap, batch, step),
    all_carry_bits(began, bits, course, batch, step)
  claim every k in 0..lanes {
    landed = (leap.through[k] +% (began[k] <<% 1)) & leap.targets[k]
    carries_bits(landed, bits[k], course, batch.window(k), step + 1)
  } by {
    carries_bits_on(began[k], bits[k], course, batch.window(k), step)
  }
}

// For each stretch, the first `count` planes of its first tick have been subtracted from its
// last's.
spec fn has_subtracted(
  low_bits: [Row],
  borrows: u64,
  lane: Lane,
  planes: [SavedBits],
  count: Int,
  course: Course,
  window: Int,
  step: Int,
) -> Bool {
  require count >= 0

  every bit in 0..64 {
    if has_bit(course.cursors(window, step), bit) {
      number_in(low_bits, count, lane, bit) - (if has_bit(borrows, bit) { 1 << count } else { 0 })
        == saved_bits(planes, count, 64 * window + bit)
          - saved_bits(planes, count, 64 * window + course.origin(window, step, bit))
    }
  }
}

proof fn subtracts_plane(
  before: [Row],
  after: [Row],
  borrows: u64,
  began: u64,
  lane: Lane,
  planes: [SavedBits],
  count: Int,
  course: Course,
  window: Int,
  step: Int,
) {
  require 0 <= count < planes.size,
    before.size == planes.size,
    after.size == planes.size,
    window >= 0,
    step >= 0

  spec bits = planes[count].at(window)

  require has_subtracted(before, borrows, lane, planes, count, course, window, step)
  require carries_bits(began, bits, course, window, step)
  require every index in 0..count { after[index][lane] == before[index][lane] }
  require after[count][lane] == bits ^ began ^ borrows

  claim has_subtracted(
    after,
    is_less(bits, began, borrows),
    lane,
    planes,
    count + 1,
    course,
    window,
    step,
  )

  prove every bit in 0..64 {
    if has_bit(course.cursors(window, step), bit) {
      number_in(after, count + 1, lane, bit)
          - (if has_bit(is_less(bits, began, borrows), bit) { 1 << (count + 1) } else { 0 })
        == saved_bits(planes, count + 1, 64 * window + bit)
          - saved_bits(planes, count + 1, 64 * window + course.origin(window, step, bit))
    }
  } by {
    cursor_is_clear(course, window, step, bit)
    number_is_kept(before, after, count, lane, bit)
  }
}

// `wraps` marks the slots whose first `count` saved bits are below those of the slot before.
spec fn marks_drops(wraps: u64, planes: [SavedBits], count: Int, window: Int) -> Bool {
  every bit in 1..64 {
    has_bit(wraps, bit)
      == (saved_bits(planes, count, 64 * window + bit)
        < saved_bits(planes, count, 64 * window + bit - 1))
  }
}

// The first `count` planes have been subtracted and compared, in all a batch's windows.
spec fn have_planes(
  low_bits: [Row],
  borrows: Row,
  wraps: Row,
  planes: [SavedBits],
  count: Int,
  course: Course,
  batch: Batch,
) -> Bool {
  require count >= 0

  last = course.wanted.size - 1
  every k in 0..lanes {
    has_subtracted(low_bits, borrows[k], k, planes, count, course, batch.window(k), last)
      and marks_drops(wraps[k], planes, count, batch.window(k))
  }
}

proof fn times_plane(
  before: [Row],
  after: [Row],
  borrows: Row,
  wraps: Row,
  began: Row,
  planes: [SavedBits],
  count: Int,
  course: Course,
  batch: Batch,
) {
  spec last = course.wanted.size - 1

  require 0 <= count < planes.size, before.size == planes.size, after.size == planes.size, last >= 0
  require have_planes(before, borrows, wraps, planes, count, course, batch)
  require every k in 0..lanes {
    bits = planes[count].at(batch.window(k))
    carries_bits(began[k], bits, course, batch.window(k), last)
      and after[count][k] == bits ^ began[k] ^ borrows[k]
      and every index in 0..count { after[index][k] == before[index][k] }
  }

  claim every k in 0..lanes {
    window = batch.window(k)
    bits = planes[count].at(window)
    borrowed = is_less(bits, began[k], borrows[k])
    has_subtracted(after, borrowed, k, planes, count + 1, course, window, last)
      and marks_drops(is_less(bits, bits <<% 1, wraps[k]), planes, count + 1, window)
  } by {
    subtracts_plane(
      before,
      after,
      borrows[k],
      began[k],
      k,
      planes,
      count,
      course,
      batch.window(k),
      last,
    )
  }
}

proof fn drops_are_wraps(
  wraps: u64,
  clock: ClockBits,
  starts: SavedBits,
  window: Int,
  first: Int,
  last: Int,
) {
  require marks_drops(wraps, clock.planes, clock.planes.size, window)
  require window >= 0, 0 <= first <= last < 64, has_event(starts, 64 * window + last)
  decreases last - first
  claim ones_below(wraps, last + 1) - ones_below(wraps, first + 1)
    == clock.wraps_before(starts, 64 * window + last + 1)
      - clock.wraps_before(starts, 64 * window + first + 1)

  if first < last {
    drops_are_wraps(wraps, clock, starts, window, first, last - 1)
  }
}

// How many wraps a cursor at this bit has passed.
spec fn passed(wraps: u64, course: Course, window: Int, step: Int, bit: Int) -> Int {
  ones_below(wraps, bit + 1) - ones_below(wraps, course.origin(window, step, bit) + 1)
}

// `cursors` has those of this step that have passed `count` wraps.
spec fn have_passed(
  cursors: u64,
  count: Int,
  wraps: u64,
  course: Course,
  window: Int,
  step: Int,
) -> Bool {
  every bit in 0..64 {
    has_bit(cursors, bit)
      == (has_bit(course.cursors(window, step), bit)
        and passed(wraps, course, window, step, bit) == count)
  }
}

spec fn all_have_passed(
  cursors: Row,
  count: Int,
  wraps: Row,
  course: Course,
  batch: Batch,
  step: Int,
) -> Bool {
  every k in 0..lanes {
    have_passed(cursors[k], count, wraps[k], course, batch.window(k), step)
  }
}

// A cursor that's leaping from this step gets as far as the bit.
spec fn is_reached(course: Course, window: Int, step: Int, bit: Int) -> Bool {
  has_bit(course.cursors(window, step), departure(course.through(window, step), bit))
}

// `waiting` has the cursors that are leaping from this step, and are on wrap number `count`.
spec fn are_on_wrap(
  waiting: u64,
  count: Int,
  wraps: u64,
  course: Course,
  window: Int,
  step: Int,
) -> Bool {
  every bit in 0..64 {
    has_bit(waiting, bit)
      == (has_bit(wraps, bit)
        and is_reached(course, window, step, bit)
        and passed(wraps, course, window, step + 1, bit) == count)
  }
}

proof fn none_are_on_wrap_zero(wraps: u64, course: Course, window: Int, step: Int) {
  require step >= 0
  claim are_on_wrap(0, 0, wraps, course, window, step)

  prove every bit in 0..64 {
    if has_bit(wraps, bit) { passed(wraps, course, window, step + 1, bit) > 0 }
  } by {
    bit_counts.ones_grow(wraps, course.origin(window, step + 1, bit) + 1, bit)
  }
}

spec fn all_are_on_wrap(
  waiting: Row,
  count: Int,
  wraps: Row,
  course: Course,
  batch: Batch,
  step: Int,
) -> Bool {
  every k in 0..lanes {
    are_on_wrap(waiting[k], count, wraps[k], course, batch.window(k), step)
  }
}

proof fn none_begin_on_a_wrap(wraps: Row, course: Course, batch: Batch, step: Int) {
  require step >= 0
  claim every k in 0..lanes { are_on_wrap(0, 0, wraps[k], course, batch.window(k), step) } by {
    none_are_on_wrap_zero(wraps[k], course, batch.window(k), step)
  }
}

proof fn lands_after_wraps(
  cursors: u64,
  waiting: u64,
  count: Int,
  wraps: u64,
  course: Course,
  window: Int,
  step: Int,
  bit: Int,
) {
  spec through = course.through(window, step)
  spec open = through & ~wraps
  spec moving = cursors | (waiting & through)

  require step >= 0, 0 <= bit < 64, not has_bit(open, bit)
  require have_passed(cursors, count, wraps, course, window, step),
    are_on_wrap(waiting, count, wraps, course, window, step)

  claim has_bit(open +% (moving <<% 1), bit)
    == (is_reached(course, window, step, bit)
      and passed(wraps, course, window, step + 1, bit) == count + Int(has_bit(wraps, bit)))

  spec stop = departure(open, bit)
  carries(open, moving, bit)
  bit_counts.ones_stay(wraps, stop + 1, bit)
  if has_bit(through, stop) {
    prove departure(through, bit) == departure(through, stop)
    prove not has_bit(cursors, stop) and has_bit(wraps, stop)
  } else {
    prove departure(through, bit) == stop
  }
}

proof fn leaps_over_wraps(
  cursors: u64,
  waiting: u64,
  count: Int,
  wraps: u64,
  course: Course,
  window: Int,
  step: Int,
) {
  spec through = course.through(window, step)
  spec landed = (through & ~wraps) +% ((cursors | (waiting & through)) <<% 1)
  spec arrived = ((landed & ~wraps) | waiting) & course.targets(window, step)

  require step >= 0
  require have_passed(cursors, count, wraps, course, window, step),
    are_on_wrap(waiting, count, wraps, course, window, step)

  claim have_passed(arrived, count, wraps, course, window, step + 1)
  claim are_on_wrap(landed & wraps, count + 1, wraps, course, window, step)

  prove every bit in 0..64 {
    has_bit(arrived, bit)
      == (has_bit(course.cursors(window, step + 1), bit)
        and passed(wraps, course, window, step + 1, bit) == count)
  } by {
    cursor_lands(course, window, step, bit)
    if has_bit(course.targets(window, step), bit) {
      lands_after_wraps(cursors, waiting, count, wraps, course, window, step, bit)
    }
  }

  prove every bit in 0..64 {
    has_bit(landed & wraps, bit)
      == (has_bit(wraps, bit)
        and is_reached(course, window, step, bit)
        and passed(wraps, course, window, step + 1, bit) == count + 1)
  } by {
    if has_bit(wraps, bit) {
      lands_after_wraps(cursors, waiting, count, wraps, course, window, step, bit)
    }
  }
}

proof fn leap_passes_wraps(
  leap: Leap,
  cursors: Row,
  waiting: Row,
  count: Int,
  wraps: Row,
  course: Course,
  batch: Batch,
  step: Int,
) {
  require step >= 0, course.takes(leap, batch, step)
  require all_have_passed(cursors, count, wraps, course, batch, step)
  require all_are_on_wrap(waiting, count, wraps, course, batch, step)
  claim every k in 0..lanes {
    through = leap.through[k]
    landed = (through & ~wraps[k]) +% ((cursors[k] | (waiting[k] & through)) <<% 1)
    arrived = ((landed & ~wraps[k]) | waiting[k]) & leap.targets[k]
    have_passed(arrived, count, wraps[k], course, batch.window(k), step + 1)
      and are_on_wrap(landed & wraps[k], count + 1, wraps[k], course, batch.window(k), step)
  } by {
    leaps_over_wraps(cursors[k], waiting[k], count, wraps[k], course, batch.window(k), step)
  }
}

// The lowest `count` bits of a number.
spec fn low_part(ticks: Int, count: Int) -> Int {
  require ticks >= 0
  decreases count
  claim 0 <= result < 1 << max(count, 0)

  if count <= 0 { return 0 }
  low_part(ticks, count - 1) + if (ticks >> (count - 1)) & 1 == 1 { 1 << (count - 1) } else { 0 }
}

proof fn splits_number(ticks: Int, count: Int) {
  require 0 <= ticks <= Int.max_value(), 0 <= count <= 56
  decreases count
  claim ticks == (ticks >> count) * (1 << count) + low_part(ticks, count)

  if count > 0 { splits_number(ticks, count - 1) }
}

// `is_over` marks the times whose first `count` bits are above the bound's.
spec fn marks_over(is_over: u64, low_bits: [Row], lane: Lane, count: Int, ticks: Int) -> Bool {
  require ticks >= 0

  every bit in 0..64 {
    has_bit(is_over, bit) == (number_in(low_bits, count, lane, bit) > low_part(ticks, count))
  }
}

// What `within` works out for one bit.
spec fn Stopwatch.shows_within(self, bound: Bound, lane: Lane, bit: Int) -> Bool {
  is_over = number_in(@low_bits, @low_bits.size, lane, bit) > low_part(bound.ticks, @low_bits.size)
  has_borrowed = has_bit(@borrows[lane], bit)
  any count in 0..min(bound.high + 2, @by_wraps.size) {
    has_bit(@by_wraps[count][lane], bit)
      and (count - Int(has_borrowed) < bound.high
        or (count - Int(has_borrowed) == bound.high and not is_over))
  }
}

proof fn compares_in_two_parts(high: Int, low: Int, bound_high: Int, bound_low: Int, unit: Int) {
  require 0 <= low < unit, 0 <= bound_low < unit
  claim (high * unit + low <= bound_high * unit + bound_low)
    == (high < bound_high or (high == bound_high and low <= bound_low))
}

proof fn shows_true_time(
  watch: Stopwatch,
  bound: Bound,
  clock: ClockBits,
  course: Course,
  window: Int,
  lane: Lane,
  bit: Int,
) {
  spec step = course.wanted.size - 1

  require watch.has_timed(clock, course, window, lane),
    course.ends_on_events(window),
    window >= 0,
    0 <= bit < 64
  require bound.missing_bits.size == watch.low_bits.size, bound.high + 1 < watch.by_wraps.size

  claim watch.shows_within(bound, lane, bit) == course.ends_within(clock, bound.ticks, window, bit)

  spec count = clock.planes.size
  spec origin = course.origin(window, step, bit)
  spec laps = passed(watch.wraps[lane], course, window, step, bit)
  if has_bit(course.cursors(window, step), bit) {
    cursor_is_clear(course, window, step, bit)
    drops_are_wraps(watch.wraps[lane], clock, course.starts, window, origin, bit)
    bit_counts.ones_grow(watch.wraps[lane], origin + 1, bit + 1)
    spec high = laps - Int(has_bit(watch.borrows[lane], bit))
    spec low = number_in(watch.low_bits, count, lane, bit)
    prove clock.tick_of(course.starts, 64 * window + bit)
        - clock.tick_of(course.starts, 64 * window + origin)
      == high * (1 << count) + low

    splits_number(bound.ticks, count)
    compares_in_two_parts(high, low, bound.ticks >> count, low_part(bound.ticks, count), 1 << count)

    if laps < watch.by_wraps.size { prove has_bit(watch.by_wraps[laps][lane], bit) }
  }
}

proof fn shows_true_times(
  timely: Row,
  watch: Stopwatch,
  bound: Bound,
  clock: ClockBits,
  course: Course,
  batch: Batch,
) {
  require every k in 0..lanes { watch.has_timed(clock, course, batch.window(k), k) }
  require bound.missing_bits.size == watch.low_bits.size, bound.high + 1 < watch.by_wraps.size
  require every k in 0..lanes {
    every bit in 0..64 { has_bit(timely[k], bit) == watch.shows_within(bound, k, bit) }
  }

  claim every k in 0..lanes {
    every bit in 0..64 {
      if course.ends_on_events(batch.window(k)) {
        has_bit(timely[k], bit) == course.ends_within(clock, bound.ticks, batch.window(k), bit)
      }
    }
  } by {
    shows_true_time(watch, bound, clock, course, batch.window(k), k, bit)
  }
}
