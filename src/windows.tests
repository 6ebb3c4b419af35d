import random

fn marks_at(window_count: Size, slots: [Int]) -> Marks {
  var marks = Marks.new(window_count)
  for slot in slots { marks.words[slot / 64] |= u64(1) << (slot % 64) }
  marks
}

test "marks are found and counted as in a plain list" (marked: List<u8>, a: u8, b: u8) {
  marks = marks_at(4, marked.map(slot => Int(slot)))
  (start, end) = (Int(min(a, b)), Int(max(a, b)))
  inside = List.filled_by(end - start, i => start + i).filter(slot => marked.has(u8(slot)))
  expect marks.first(start, end) == inside.first()
  expect marks.last(start, end) == inside.last()
  expect marks.count(start, end) == inside.size
  expect marks.slots() == Set.of(marked.map(slot => Int(slot))).keys().sorted()
}

// Returns a copy of the marks in just these windows.
fn visit(windows: Windows, marks: Marks) -> Marks {
  bytes = marks.words.flat_map(word => copy word.le_bytes()[..])
  var seen = Marks.new(marks.words.size)
  for index in 0..windows.batch_count() {
    batch = windows.batch(index)
    expect SavedBits { bytes }.load(batch) == marks.load(batch)
    seen.store(batch, marks.load(batch))
  }

  seen
}

test "narrowing keeps every window that has a mark, and leaps over most others" {
  var rng = random.new(each(0..20))
  slots = List.filled_by(each(0, 1, 8, 9, 20, 200), _ => rng.below(63 * 64))
  var windows = Windows.all(64)
  for kept in [slots[..], slots.first_items(slots.size / 2)] {
    marks = marks_at(64, kept)
    windows.narrow(marks)
    expect visit(windows, marks) == marks
    if kept.size <= 20 { expect windows.batch_count() <= kept.size.ceil_div(lanes) }
  }
}
