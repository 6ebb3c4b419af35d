// Where a query's actions are in a block. The wavelet tree locates them, in just the windows that
// a search visits.
part proofs/landmarks

import ./action { Action, Choices }
import ./action_tree { ActionSet }
import ./block { Block }
import ./matching { Query, is_searched, points_before, points_in }
import ./possession_bits { Possession }
import ./team { Team }
import ./windows { Marks, Windows }

pub data Landmarks { visited: Windows, wanted: List<Marks>, ruled_out: Marks, scores: Scores }

pub spec fn Landmarks.are_right(self, source: Block, query: Query) -> Bool {
  marks_each(@wanted, source, query.wanted, @visited)
    and marks_any(@ruled_out, source, query.ruled_out, @visited)
    and @scores.are_right(source, @visited)
}

pub spec fn visits_all(visited: Windows, source: Block) -> Bool {
  every slot in 0..source.slot_count() { visited.visits(slot / 64) }
}

// Every event of a slot's possession is in a window that's visited.
pub spec fn visits_possession(visited: Windows, source: Block, slot: Int) -> Bool {
  every other in 0..source.slot_count() {
    if source.has_event(other) and source.possession_of(other) == source.possession_of(slot) {
      visited.visits(other / 64)
    }
  }
}

// The marks are only on events that have one of these actions, and on each of those in the windows
// that are visited.
pub spec fn marks_any(marks: Marks, source: Block, actions: [Action], visited: Windows) -> Bool {
  64 * marks.words.size <= source.slot_count() and every slot in 0..source.slot_count() {
    if source.is_one_of(actions, slot) {
      marks.has(slot) or not visited.visits(slot / 64)
    } else {
      not marks.has(slot)
    }
  }
}

pub spec fn marks_each(marks: [Marks], source: Block, wanted: [Choices], visited: Windows) -> Bool {
  marks.size == wanted.size
    and every at in 0..wanted.size { marks_any(marks[at], source, wanted[at], visited) }
}

// The windows are among the earlier ones, apart from the last, which has no events.
pub spec fn is_narrower(visited: Windows, earlier: Windows, source: Block) -> Bool {
  64 * visited.total == source.slot_count() and every slot in 0..source.slot_count() {
    if source.has_event(slot) and visited.visits(slot / 64) { earlier.visits(slot / 64) }
  }
}

pub fn locate(source: Block, actions: [Action], visited: Windows) -> Marks {
  claim marks_any(result, source, actions, visited)
    and 64 * result.words.size == source.slot_count()

  set = ActionSet.of(actions)
  marks = source.actions.locate(set, visited)
  prove every slot in 0..source.slot_count() {
    marks.has(slot) == (visited.visits(slot / 64) and source.is_one_of(actions, slot))
  }

  marks
}

// The marks are on just the events of the team's possessions. With no marks, it has no events.
pub spec fn marks_team(marks: Marks?, source: Block, wanted: Team) -> Bool {
  (marks is not some(own) or 64 * own.words.size == source.slot_count())
    and every slot in 0..source.slot_count() {
      (marks is some(own) and own.has(slot))
        == (source.has_event(slot) and is_searched(source, wanted, source.possession_of(slot)))
    }
}

// Marks the events of a team's possessions. Returns none if the block doesn't have that team.
pub fn locate_team(source: Block, wanted: Team) -> Marks? {
  claim marks_team(result, source, wanted)

  (try source.sheet).locate(wanted, source.possessions.starts)
}

// The two bits of each event's points.
pub data Scores { ones: Marks, twos: Marks }

const worth_one_or_three = Action.all.filter(action => action.points & 1 != 0)
const worth_two_or_three = Action.all.filter(action => action.points & 2 != 0)

pub spec fn Scores.are_right(self, source: Block, visited: Windows) -> Bool {
  marks_any(@ones, source, worth_one_or_three, visited)
    and marks_any(@twos, source, worth_two_or_three, visited)
}

pub fn Scores.locate(source: Block, visited: Windows) -> Scores {
  claim result.are_right(source, visited)

  Scores {
    ones: locate(source, worth_one_or_three, visited),
    twos: locate(source, worth_two_or_three, visited),
  }
}

// Returns the points of the possession that has the event in this slot.
pub inline fn Landmarks.points(self, _source: Block, possession: Possession, _slot: Size) -> Size {
  proved require @scores.are_right(_source, @visited)
    and visits_possession(@visited, _source, _slot)
  proved require _source.is_possession_at(possession, _slot)
  claim result == points_in(_source, _source.possession_of(_slot), _source.slot_count())

  proof {
    scores_add_up(@scores, _source, @visited, possession, _slot, _source.slot_count())
    if possession.end > _source.slot_count() {
      scores_end(@scores, _source, @visited, possession.end)
    }
  }

  (start, end) = (possession.start, possession.end)
  @scores.ones.count(start, end) + 2 * @scores.twos.count(start, end)
}

// Returns the points that a whole block scored.
pub fn all_points(source: Block) -> Size {
  claim result == points_before(source, none, source.slot_count())

  (ones, twos) = (ActionSet.of(worth_one_or_three), ActionSet.of(worth_two_or_three))
  proof counts_make_points(source, ones, twos, source.slot_count())
  source.actions.count(ones) + 2 * source.actions.count(twos)
}

// Returns the points that a team scored in a block.
pub fn team_points(source: Block, wanted: Team) -> Size {
  claim result == points_before(source, wanted, source.slot_count())

  located = locate_team(source, wanted)
  proof marks_make_team_points(located, source, wanted, source.slot_count())
  own = located else return 0
  proof last_window_is_unmarked(own, source, wanted)
  var visited = Windows.all(source.window_count())
  visited.narrow(own)
  source.actions.points_of(own, visited)
}

pub fn Landmarks.locate(source: Block, query: Query) -> Landmarks {
  claim result.are_right(source, query) and 64 * result.ruled_out.words.size == source.slot_count()
  claim every slot in 0..source.slot_count() { result.visited.visits(slot / 64) }

  visited = Windows.all(source.window_count())
  wanted = query.wanted.map(choices => locate(source, choices, visited))
  (ruled_out, scores) = (locate(source, query.ruled_out, visited), Scores.locate(source, visited))
  Landmarks { visited, wanted, ruled_out, scores }
}
