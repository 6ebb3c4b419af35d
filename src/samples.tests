// Plain lists of events, for the other tests to build seasons from and compare them with.
import ./action { Action }
import ./season { Event }

// An event that comes `wait` ticks after the one before.
pub data Step { action: Action, wait: u16, begins_possession: Bool }

pub fn possessions_of(steps: [Step]) -> List<List<Event>> {
  var possessions = List<List<Event>>(), tick = 0
  for step in steps {
    if step.begins_possession or possessions.is_empty() { possessions.push([]) }
    tick += step.wait
    possessions[possessions.size - 1].push(Event { action: step.action, tick })
  }

  possessions
}

// This follows the rules of basketball, and not the table of actions.
pub fn points_of(events: [Event]) -> Int {
  events.sum(event => match event.action {
    :made_free_throw => 1
    :made_two => 2
    :made_three => 3
    else => 0
  })
}
