// Plain lists of events, for the other tests to build seasons from and compare them with.
import ./action { Action }
import ./block { Block, Writer }
import ./events { Events }

pub data Event { action: Action, tick: Size }

// An event that comes `wait` ticks after the one before.
pub data Step { action: Action, wait: u16, begins_possession: Bool }

pub fn possessions_of(steps: [Step]) -> List<List<Event>> {
  var possessions = List<List<Event>>(), tick = 0
  for step in steps {
    if step.begins_possession or possessions.is_empty() { possessions.push([]) }
    tick += step.wait
    possessions[possessions.size - 1].push(Event { action: step.action, tick })
  }

  possessions
}

// Reads possessions such as "screen@0 drive@15 | pass@20", where each number is a tick.
pub fn season_of(text: Str) -> List<List<Event>> {
  text.split('|').map(possession => possession.words().map(event_of))
}

fn event_of(word: Str) -> Event {
  (name, some(tick)) = word.cut('@') else panic("no tick")
  Event {
    action: Action.from_name(name) else panic("no such action"),
    tick: tick.to_int() else panic("not a tick"),
  }
}

// This follows the rules of basketball, and not the table of actions.
pub fn points_of(events: [Event]) -> Int {
  events.sum(event => match event.action {
    :made_free_throw => 1
    :made_two => 2
    :made_three => 3
    else => 0
  })
}

// Returns the bytes of each block. There's a new one after every `block_size` possessions.
pub fn blocks_of(possessions: [List<Event>], block_size: Int = 1000) -> List<List<u8>> {
  var writer = Writer.new()
  for part in possessions.chunks(block_size) {
    var bounds: List<Size> = [0]
    for own in part { bounds.push(bounds[bounds.size - 1] + own.size) }
    actions = part.flat_map(own => own.map(event => event.action))
    ticks = part.flat_map(own => own.map(event => event.tick))
    writer.add(Events { actions, ticks, bounds })
  }

  writer.take_blocks()
}

// Returns a block's possessions.
pub fn possessions_in(source: Block) -> List<List<Event>> {
  reader = source.reader()
  reader.possessions().map(possession => {
    var own = List<Event>()
    for slot in possession.start..possession.end {
      if slot % 64 == 63 { continue }
      own.push(Event { action: reader.action_at(slot), tick: reader.tick_at(slot) })
    }

    own
  })
}
