// One season's events, in the order they were played, held only as bit vectors. An event is named
// by its position in that order, and a tick is a tenth of a second of play since the season began.
import ./action { Action }
import ./bit_vector { BitVector }
import ./wavelet_tree { Symbol, WaveletTree }

pub data Event { action: Action, tick: Size }

// The events in `start..end`. A season's possessions are numbered from 0.
pub data Possession { number: Size, start: Size, end: Size }

pub type Season {
  pub readonly actions: WaveletTree,
  // A bit for each event, which is set if the event begins a possession.
  pub readonly possession_starts: BitVector,
  // A 0 for each tick and a 1 for each event, in order. So an event's tick is the 0s before its 1.
  pub readonly clock: BitVector,
  // Where the 1 of every 64th event is in `clock`, and last the clock's size.
  landmarks: List<Size>,
}

const landmark_spacing = 64
const scoring_actions: List<Action> = Action.all.filter(action => action.points > 0)

// Each possession needs an event, and the ticks can't go backward.
pub fn Season.of_possessions(possessions: [List<Event>]) -> Season {
  var symbols = List<Symbol>(), starts = List<Size>(), marks = List<Size>(), tick = 0
  for events in possessions {
    if events.is_empty() { panic("a possession has no events") }
    starts.push(symbols.size)
    for event in events {
      if event.tick < tick { panic("the clock ran backward") }
      tick = event.tick
      marks.push(tick + symbols.size)
      symbols.push(symbol_of(event.action))
    }
  }

  Season.of_parts(
    WaveletTree.of_symbols(symbols),
    BitVector.of_ones(symbols.size, starts),
    BitVector.of_ones(tick + symbols.size, marks),
  ) else panic("the bit vectors were built from the same events")
}

// Returns none unless the parts give every event a known action, a possession and a tick.
pub fn Season.of_parts(
  take actions: WaveletTree,
  take possession_starts: BitVector,
  take clock: BitVector,
) -> Season? {
  size = actions.size
  if possession_starts.size != size or clock.count(true) != size { return none }
  if size > 0 and not possession_starts.get(0) { return none }
  if Action.all.sum(action => actions.count(symbol_of(action), 0, size)) != size { return none }

  var landmarks = List<Size>(), position = 0
  for event in 0..size by landmark_spacing {
    position = clock.select(true, event, position)
    landmarks.push(position)
  }

  landmarks.push(clock.size)
  Season { actions, possession_starts, clock, landmarks }
}

inline fn symbol_of(action: Action) -> Symbol { u8(Int(action)) }

pub fn Season.event_count(self) -> Size { @actions.size }

pub fn Season.possession_count(self) -> Size { @possession_starts.count(true) }

pub fn Season.action_at(self, event: Size) -> Action { Action.all[@actions.get(event)] }

// Returns the first event in `start..end` that has this action.
pub fn Season.first(self, action: Action, start: Size, end: Size) -> Size? {
  @actions.first(symbol_of(action), start, end)
}

// Returns the last event in `start..end` that has this action.
pub fn Season.last(self, action: Action, start: Size, end: Size) -> Size? {
  @actions.last(symbol_of(action), start, end)
}

pub fn Season.count(self, action: Action, start: Size, end: Size) -> Size {
  @actions.count(symbol_of(action), start, end)
}

// Returns the points that the events in `start..end` scored.
pub fn Season.points(self, start: Size, end: Size) -> Size {
  scoring_actions.sum(action => action.points * @count(action, start, end))
}

pub fn Season.tick_of(self, event: Size) -> Size {
  require event < @event_count()

  before = @landmarks[event / landmark_spacing]
  after = @landmarks[event / landmark_spacing + 1]
  guess = before + (after - before) * (event % landmark_spacing) / landmark_spacing
  @clock.select(true, event, guess) - event
}

// Returns the possession that an event belongs to.
pub fn Season.possession_of(self, event: Size) -> Possession {
  require event < @event_count()

  @possession(@possession_starts.rank(true, event + 1) - 1, near: event)
}

// `near` is a guess at one of the possession's events, which only affects the time.
pub fn Season.possession(self, number: Size, near: Size = 0) -> Possession {
  require number < @possession_count()

  start = @possession_starts.select(true, number, near)
  is_last = number + 1 == @possession_count()
  end = if is_last { @event_count() } else { @possession_starts.select(true, number + 1, near) }
  Possession { number, start, end }
}
