// Why the ticks that are read are the ones that the planes stand for, and never go backward.
part of clock_bits

// `word` has a slot's bit from each plane from `first` on.
spec fn has_planes(word: u64, planes: [SavedBits], first: Int, slot: Int) -> Bool {
  require first >= 0

  every bit in 0..64 {
    has_bit(word, bit) == (first + bit < planes.size and planes[first + bit].has(slot))
  }
}

proof fn planes_make_number(word: u64, planes: [SavedBits], count: Int, slot: Int) {
  require 0 <= count <= planes.size <= 56, has_planes(word, planes, 0, slot)
  decreases count
  claim word & ((u64(1) << count) - 1) == saved_bits(planes, count, slot)

  if count > 0 {
    planes_make_number(word, planes, count - 1, slot)
    bit_counts.low_bits_add_up(word, count - 1)
  }
}

spec fn has_bytes(bytes: [u8; 64], planes: [SavedBits], first: Int, window: Int) -> Bool {
  require first >= 0

  every k in 0..64 { has_planes(bytes[k], planes, first, 64 * window + k) }
}

proof fn gathers_plane(
  before: [u8; 64],
  after: [u8; 64],
  planes: [SavedBits],
  plane: Int,
  window: Int,
) {
  require 0 <= plane < planes.size <= 8, window >= 0, has_bytes(before, planes, plane + 1, window)
  require every k in 0..64 {
    after[k] == (before[k] <<% 1) | u8(Int(has_bit(planes[plane].at(window), k)))
  }

  claim has_bytes(after, planes, plane, window)
}

proof fn joins_planes(low: u64, high: u64, planes: [SavedBits], gathered: Int, slot: Int) {
  require 0 <= gathered <= planes.size <= 56
  require has_planes(low, planes[..gathered], 0, slot),
    has_planes(high, planes[gathered..], 0, slot)
  claim low | (high <<% gathered) == saved_bits(planes, planes.size, slot)

  spec word = low | (high <<% gathered)

  planes_make_number(word, planes, planes.size, slot)
}

proof fn joins_wraps(wraps: u64, saved: u64, plane_count: PlaneCount) {
  require saved < 1 << plane_count, wraps * (1 << plane_count) <= 1 << 56
  claim (wraps <<% plane_count) | saved == wraps * (1 << plane_count) + saved
}

pub proof fn wraps_in_window(
  clock: ClockBits,
  starts: SavedBits,
  word: u64,
  window: Int,
  bit: Int,
) {
  require window >= 0, 0 <= bit <= 64, marks_wraps(word, clock, starts, window)
  decreases bit
  claim clock.wraps_before(starts, 64 * window + bit)
    == clock.wraps_before(starts, 64 * window) + ones_below(word, bit)

  if bit > 0 { wraps_in_window(clock, starts, word, window, bit - 1) }
}

spec fn marks_wraps(word: u64, clock: ClockBits, starts: SavedBits, window: Int) -> Bool {
  every bit in 0..64 {
    has_bit(word, bit) == clock.wraps_at(starts, 64 * window + bit)
  }
}

// `less` marks a window's slots whose lowest `count` saved bits are below the event before's.
spec fn marks_less(
  less: u64,
  planes: [SavedBits],
  count: Int,
  starts: SavedBits,
  window: Int,
) -> Bool {
  every bit in 0..64 {
    slot = 64 * window + bit
    has_bit(less, bit)
      == (saved_bits(planes, count, slot) < saved_bits(planes, count, event_before(starts, slot)))
  }
}

proof fn no_wraps_without_events(clock: ClockBits, starts: SavedBits, start: Int, end: Int) {
  require start <= end, every slot in start..end { not has_event(starts, slot) }
  decreases end - start
  claim clock.wraps_before(starts, end) == clock.wraps_before(starts, start)

  if start < end { no_wraps_without_events(clock, starts, start, end - 1) }
}

// Within a possession, the clock never runs backward.
pub proof fn ticks_grow(clock: ClockBits, starts: SavedBits, first: Int, last: Int) {
  require is_packed(starts), has_event(starts, first), has_event(starts, last), first <= last
  require possession_of(starts, first) == possession_of(starts, last)
  decreases last - first
  claim clock.tick_of(starts, first) <= clock.tick_of(starts, last)

  if first < last {
    spec before = event_before(starts, last)
    possession_bits.begun_grows(starts, first + 1, last + 1)
    prove not possession_bits.begins_at(starts, last)
    prove possession_bits.follows_on(starts, last / 64)
    ticks_grow(clock, starts, first, before)
    no_wraps_without_events(clock, starts, before + 1, last)
  }
}

pub proof fn ticks_fit(clock: ClockBits, starts: SavedBits, slot: Int) {
  require clock.fits(starts), has_event(starts, slot)
  claim 0 <= clock.tick_of(starts, slot) <= 1 << 56
  claim clock.wraps_before(starts, slot + 1) * (1 << clock.planes.size) <= 1 << 56
}
