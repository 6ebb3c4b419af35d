// Where a query's actions are in a block. The wavelet tree locates them, in just the windows that
// a search visits.
import ./action { Action }
import ./action_tree { ActionSet }
import ./block { Block }
import ./windows { Marks, Windows }

pub data Landmarks { wanted: List<Marks>, ruled_out: Marks, scores: Scores }

// The marks are only on events that have one of these actions, and on each of those in the windows
// that are visited.
pub spec fn marks_any(marks: Marks, source: Block, actions: [Action], visited: Windows) -> Bool {
  64 * marks.words.size <= source.slot_count() and every slot in 0..source.slot_count() {
    if source.is_one_of(actions, slot) {
      marks.has(slot) or not visited.visits(slot / 64)
    } else {
      not marks.has(slot)
    }
  }
}

pub spec fn marks_each(marks: [Marks], source: Block, actions: [Action], visited: Windows) -> Bool {
  marks.size == actions.size
    and every at in 0..actions.size { marks_any(marks[at], source, [actions[at]], visited) }
}

// The windows are among the earlier ones, apart from the last, which has no events.
pub spec fn is_narrower(visited: Windows, earlier: Windows, source: Block) -> Bool {
  64 * visited.total == source.slot_count() and every slot in 0..source.slot_count() {
    if source.has_event(slot) and visited.visits(slot / 64) { earlier.visits(slot / 64) }
  }
}

pub fn locate(source: Block, actions: [Action], visited: Windows) -> Marks {
  claim marks_any(result, source, actions, visited)
    and 64 * result.words.size == source.slot_count()

  set = ActionSet.of(actions)
  marks = source.actions.locate(set, visited)
  prove every slot in 0..source.slot_count() {
    marks.has(slot) == (visited.visits(slot / 64) and source.is_one_of(actions, slot))
  } by {
    if visited.visits(slot / 64) {
      prove has_bit(marks.at(slot / 64), slot % 64) == source.actions.is_one_of(set, slot)
    }
  }

  marks
}

// The two bits of each event's points.
pub data Scores { ones: Marks, twos: Marks }

const worth_one_or_three = ActionSet.of(Action.all.filter(action => action.points & 1 != 0))
const worth_two_or_three = ActionSet.of(Action.all.filter(action => action.points & 2 != 0))

pub fn Scores.locate(source: Block, visited: Windows) -> Scores {
  Scores {
    ones: source.actions.locate(worth_one_or_three, visited),
    twos: source.actions.locate(worth_two_or_three, visited),
  }
}

// Returns the points that the events in `start..end` scored.
pub inline fn Scores.points(self, start: Size, end: Size) -> Size {
  @ones.count(start, end) + 2 * @twos.count(start, end)
}

// Returns the points that a whole block scored.
pub fn all_points(source: Block) -> Size {
  source.actions.count(worth_one_or_three) + 2 * source.actions.count(worth_two_or_three)
}

pub fn Landmarks.locate(source: Block, wanted: [Action], ruled_out: [Action]) -> Landmarks {
  visited = Windows.all(source.window_count())
  Landmarks {
    wanted: wanted.map(action => source.actions.locate(ActionSet.of([action]), visited)),
    ruled_out: source.actions.locate(ActionSet.of(ruled_out), visited),
    scores: Scores.locate(source, visited),
  }
}
