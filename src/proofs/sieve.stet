// Why the cursors that survive their leaps mark the ends of the matches.
part of sieve

spec fn course_of(source: Block, wanted: [Marks], ruled_out: Marks) -> Course {
  Course { wanted, starts: source.possessions.starts, ruled_out }
}

// The first few batches have the course's ends that are within `ticks`, and no other window has
// any.
spec fn has_timely_ends(
  ends: Marks,
  source: Block,
  course: Course,
  ticks: Int,
  visited: Windows,
  batch_count: Int,
) -> Bool {
  ends.words.size == visited.total and every window in 0..visited.total {
    if visited.reaches(window, batch_count) {
      course.is_timely(ends.at(window), source.clock, ticks, window)
    } else {
      ends.at(window) == 0
    }
  }
}
