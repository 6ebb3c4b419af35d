// Where a query's actions are in a block. The wavelet tree locates them, in just the windows that
// a search visits.
import ./action { Action }
import ./action_tree { ActionSet }
import ./block { Block }
import ./windows { Marks, Windows }

pub data Landmarks { wanted: List<Marks>, ruled_out: Marks, scores: Scores }

// The two bits of each event's points.
pub data Scores { ones: Marks, twos: Marks }

const worth_one_or_three = ActionSet.of(Action.all.filter(action => action.points & 1 != 0))
const worth_two_or_three = ActionSet.of(Action.all.filter(action => action.points & 2 != 0))

pub fn Scores.locate(source: Block, visited: Windows) -> Scores {
  Scores {
    ones: source.actions.locate(worth_one_or_three, visited),
    twos: source.actions.locate(worth_two_or_three, visited),
  }
}

// Returns the points that the events in `start..end` scored.
pub inline fn Scores.points(self, start: Size, end: Size) -> Size {
  @ones.count(start, end) + 2 * @twos.count(start, end)
}

// Returns the points that a whole block scored.
pub fn all_points(source: Block) -> Size {
  source.actions.count(worth_one_or_three) + 2 * source.actions.count(worth_two_or_three)
}

pub fn Landmarks.locate(source: Block, wanted: [Action], ruled_out: [Action]) -> Landmarks {
  visited = Windows.all(source.window_count())
  Landmarks {
    wanted: wanted.map(action => source.actions.locate(ActionSet.of([action]), visited)),
    ruled_out: source.actions.locate(ActionSet.of(ruled_out), visited),
    scores: Scores.locate(source, visited),
  }
}
