// Leaps that take all the cursors in a window to the query's next step at once. One addition does
// it, as its carry runs over the events in between.
part proofs/leaps

import ./clock_bits { ClockBits }
import ./possession_bits { has_event }
import ./rows { Row, lanes, row_of }
import ./windows { Batch, Marks, SavedBits }

// A cursor runs `through` some events, and survives if it stops at one of the `targets`. It also
// stops at the start of a possession, at a ruled-out action, and at a later cursor, whose stretch
// would be the tighter of the two. So no two cursors ever meet.
pub data Leap { through: Row, targets: Row }

pub inline fn Leap.of(cursors: Row, next: Row, starts: Row, ruled_out: Row) -> Leap {
  claim every k in 0..lanes {
    result.through[k] == ~(cursors[k] | next[k] | starts[k] | ruled_out[k])
      and result.targets[k] == next[k] & ~starts[k]
  }

  Leap {
    through: row_of(k => ~(cursors[k] | next[k] | starts[k] | ruled_out[k])),
    targets: row_of(k => next[k] & ~starts[k]),
  }
}

// Returns where these cursors land. They can be any of those that the leap was made for.
pub inline fn Leap.carry(self, cursors: Row) -> Row {
  claim every k in 0..lanes {
    result[k] == (@through[k] +% (cursors[k] <<% 1)) & @targets[k]
  }

  row_of(k => (@through[k] +% (cursors[k] <<% 1)) & @targets[k])
}

// For claims: all the leaps that some steps take, in any window. Steps are numbered from 0, and
// the leap from each step lands on the next.
pub spec data Course { wanted: List<Marks>, starts: SavedBits, ruled_out: Marks }

pub spec fn Course.marks(self, window: Int, step: Int) -> u64 {
  @wanted.get(step)?.at(window) else 0
}

pub spec fn Course.cursors(self, window: Int, step: Int) -> u64 {
  opaque

  decreases step

  if step <= 0 { return @marks(window, 0) }
  (before, next) = (@cursors(window, step - 1), @marks(window, step))
  through = ~(before | next | @starts.at(window) | @ruled_out.at(window))
  (through +% (before <<% 1)) & (next & ~@starts.at(window))
}

pub spec fn Course.through(self, window: Int, step: Int) -> u64 {
  ~(@cursors(window, step) | @marks(window, step + 1) | @starts.at(window) | @ruled_out.at(window))
}

pub spec fn Course.targets(self, window: Int, step: Int) -> u64 {
  @marks(window, step + 1) & ~@starts.at(window)
}

// The leap is the one that's made from this step, in a batch's windows.
pub spec fn Course.takes(self, leap: Leap, batch: Batch, step: Int) -> Bool {
  every k in 0..lanes {
    leap.through[k] == @through(batch.window(k), step)
      and leap.targets[k] == @targets(batch.window(k), step)
  }
}

// The row has the cursors of this step, in a batch's windows.
pub spec fn Course.is_at(self, cursors: Row, batch: Batch, step: Int) -> Bool {
  every k in 0..lanes { cursors[k] == @cursors(batch.window(k), step) }
}

// These are the course's first cursors and all its leaps, in a batch's windows.
pub spec fn Course.is_run_by(self, firsts: Row, leaps: [Leap], batch: Batch) -> Bool {
  leaps.size == @wanted.size - 1
    and @is_at(firsts, batch, 0)
    and every step, leap in leaps { @takes(leap, batch, step) }
}

pub spec fn Course.ends_on_events(self, window: Int) -> Bool {
  every bit in 0..64 {
    if has_bit(@cursors(window, @wanted.size - 1), bit) { has_event(@starts, 64 * window + bit) }
  }
}

// Where the cursor began that's at this bit, after this many leaps.
pub spec fn Course.origin(self, window: Int, step: Int, bit: Int) -> Int {
  decreases step
  claim result <= max(bit, -1)

  if step <= 0 {
    bit
  } else {
    @origin(window, step - 1, departure(@through(window, step - 1), bit))
  }
}

// A cursor ends its last leap at this bit, and took no more than `ticks` to get there.
pub spec fn Course.ends_within(self, clock: ClockBits, ticks: Int, window: Int, bit: Int) -> Bool {
  last = @wanted.size - 1
  began = clock.tick_of(@starts, 64 * window + @origin(window, last, bit))
  has_bit(@cursors(window, last), bit)
    and clock.tick_of(@starts, 64 * window + bit) - began <= ticks
}

// `word` has just the cursors that end within `ticks`, provided that cursors only end on events.
pub spec fn Course.is_timely(self, word: u64, clock: ClockBits, ticks: Int, window: Int) -> Bool {
  not @ends_on_events(window) or every bit in 0..64 {
    has_bit(word, bit) == @ends_within(clock, ticks, window, bit)
  }
}
