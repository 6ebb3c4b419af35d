import random
import ./samples

// Each possession has this many events, apart from the last.
fn spans_of(event_count: Size, possession_size: Int) -> List<Span> {
  bounds: List<Size> = List.filled_by(
    event_count.ceil_div(possession_size) + 1,
    index => min(index * possession_size, event_count),
  )

  samples.spans_of(bounds)
}

fn starts_of(spans: [Span]) -> List<u8> { spans.flat_map(span => copy span.starts.le_bytes()[..]) }

fn bytes_of(actions: [Action], spans: [Span]) -> List<u8> {
  var bytes = List<u8>()
  write(edit bytes, actions.map(action => u8(Int(action))), spans)
  bytes
}

fn expect_same_as_scan(actions: [Action], possession_size: Int, sought: [Action]) {
  spans = spans_of(actions.size, possession_size)
  (bytes, starts) = (bytes_of(actions, spans), starts_of(spans))
  (tree, rest) = ActionTree.of(bytes, SavedBits { bytes: starts }) else panic("it was just written")
  expect rest.is_empty()

  var expected = Marks.new(spans.size), few = Marks.new(spans.size)
  for window, span in spans {
    for bit in 0..possession_bits.window_size(span.starts) {
      action = actions[span.first + bit]
      expect tree.action_at(64 * window + bit) == action
      if sought.has(action) { expected.words[window] |= u64(1) << bit }
    }

    if window % 5 == 1 { few.words[window] = expected.words[window] }
  }

  set = ActionSet.of(sought)
  expect tree.count(set) == actions.count(action => sought.has(action))
  var visited = Windows.all(spans.size)
  expect tree.locate(set, visited) == expected
  expect tree.points_of(expected, visited)
    == actions.filter(action => sought.has(action)).sum(action => Int(action.points))
  visited.narrow(few)
  expect tree.locate(set, visited) == few
}

test "a tree matches a scan of its actions" (actions: List<Action>, sought: List<Action>) {
  expect_same_as_scan(actions, 7, sought)
}

test "so does a long one, for each action" {
  var rng = random.new(1)
  actions = List.filled_by(2000, _ => Action.all[rng.below(Action.all.size)])
  expect_same_as_scan(actions, each(5, 1000), [each(Action.all)])
}

// This fills the fields of ranks, and the row of words that a batch's bits are read from.
test "so does one whose events are nearly all in one branch" {
  var rng = random.new(1)
  common = branches[each(0..branch_count)]
  actions = List.filled_by(each(64, 1500), i => {
    if i == 9 { Action.foul } else { common[rng.below(common.size)] }
  })

  expect_same_as_scan(actions, 63, [common[0], :cut, :roll])
}

test "bytes that don't give each event a known action are refused" {
  spans = spans_of(1, 1)
  (bytes, starts) = (bytes_of([:timeout], spans), starts_of(spans))
  expect ActionTree.of(bytes, SavedBits { bytes: starts }) is not none
  for size in [0, bytes.size - 8] {
    expect ActionTree.of(bytes[..size], SavedBits { bytes: starts }) is none
  }

  // The first gives an action to an empty slot, and the second makes the last branch's spare leaf.
  for (at, bit) in [(0, 1), (bytes.size - 24, 0)] {
    var changed = copy bytes
    changed[at] ^= u8(1) << bit
    expect ActionTree.of(changed, SavedBits { bytes: starts }) is none
  }
}

// If these moved, saved files would still pass their checksums, and would be misread.
test "each action keeps its symbol" {
  expect Action.all.map(action => symbols[Int(action)]) == [
    16, 17, 48, 49, 8, 0, 50, 43, 51, 56, 24, 54, 57, 58, 53, 25, 59, 55, 60, 61, 42, 62, 52, 32,
    40, 41, 33, 34, 35,
  ]
}
