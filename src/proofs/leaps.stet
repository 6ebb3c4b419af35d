// Why one addition takes each cursor to the next place where it stops.
part of leaps

// The last stop before a bit, or -1. A cursor that lands on the bit has come from there.
pub spec fn departure(through: u64, bit: Int) -> Int {
  decreases bit
  claim -1 <= result < max(bit, 0) and not has_bit(through, result)
  claim every between in result + 1..bit { has_bit(through, between) }

  if bit <= 0 { return -1 }
  if has_bit(through, bit - 1) { departure(through, bit - 1) } else { bit - 1 }
}

proof fn moves_on(moving: u64, through: u64, cursors: u64, bit: Int) {
  require through & cursors == 0, moving == ((moving & through) | cursors) <<% 1, 0 <= bit < 64
  decreases bit
  claim has_bit(moving, bit) == has_bit(cursors, departure(through, bit))

  if bit > 0 { moves_on(moving, through, cursors, bit - 1) }
}

// A stop gets a bit just if the stop before it had a cursor.
pub proof fn carries(through: u64, cursors: u64, bit: Int) {
  require through & cursors == 0, 0 <= bit < 64
  claim if not has_bit(through, bit) {
    has_bit(through +% (cursors <<% 1), bit) == has_bit(cursors, departure(through, bit))
  }

  // The sum differs from `through` just where a cursor is on its way or has stopped.
  moves_on((through +% (cursors <<% 1)) ^ through, through, cursors, bit)
}

pub proof fn course_begins(course: Course, window: Int) {
  claim course.cursors(window, 0) == course.marks(window, 0)
}

pub proof fn cursor_lands(course: Course, window: Int, step: Int, bit: Int) {
  require step >= 0, 0 <= bit < 64
  claim has_bit(course.cursors(window, step + 1), bit)
    == (has_bit(course.targets(window, step), bit)
      and has_bit(course.cursors(window, step), departure(course.through(window, step), bit)))

  carries(course.through(window, step), course.cursors(window, step), bit)
}

// No cursor overtakes another.
pub proof fn origins_keep_order(course: Course, window: Int, step: Int, bit: Int, later: Int) {
  require bit <= later
  decreases step
  claim course.origin(window, step, bit) <= course.origin(window, step, later)

  if step > 0 {
    spec through = course.through(window, step - 1)
    origins_keep_order(course, window, step - 1, departure(through, bit), departure(through, later))
  }
}

// A cursor has passed no possession's start.
pub proof fn cursor_is_clear(course: Course, window: Int, step: Int, bit: Int) {
  require step >= 0, has_bit(course.cursors(window, step), bit)
  decreases step

  spec origin = course.origin(window, step, bit)
  claim has_bit(course.marks(window, step), bit) and 0 <= origin <= bit
  claim every passed in origin + 1..bit + 1 { not has_bit(course.starts.at(window), passed) }

  if step > 0 {
    cursor_lands(course, window, step - 1, bit)
    cursor_is_clear(course, window, step - 1, departure(course.through(window, step - 1), bit))
  }
}

// The last cursor at or before a bit, or -1.
pub spec fn Course.last_cursor(self, window: Int, step: Int, bit: Int) -> Int {
  opaque

  require bit < 64
  claim result == -1 or (result <= bit and has_bit(@cursors(window, step), result))
  claim every other in 0..bit + 1 {
    if has_bit(@cursors(window, step), other) { other <= result }
  }

  departure(~@cursors(window, step), bit + 1)
}

// If nothing bars the way from a cursor to an event that meets the next step, then it or a later
// cursor lands by then.
pub proof fn some_cursor_lands(course: Course, window: Int, step: Int, from: Int, to: Int) {
  require step >= 0, from < to, has_bit(course.cursors(window, step), from)
  require has_bit(course.marks(window, step + 1), to)
  require every bit in from + 1..to + 1 {
    not has_bit(course.starts.at(window), bit) and not has_bit(course.ruled_out.at(window), bit)
  }

  decreases to - from
  claim course.last_cursor(window, step + 1, to) > from

  spec stop = departure(course.through(window, step), to)
  cursor_lands(course, window, step, to)
  if not has_bit(course.cursors(window, step), stop) {
    some_cursor_lands(course, window, step, from, stop)
  }
}
