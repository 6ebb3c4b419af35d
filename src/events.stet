// Some whole possessions, as plain lists, on their way into a file. A tick is a tenth of a second
// of play since the season began.
import ./action { Action }

// Possession n has the events in `bounds[n]..bounds[n + 1]`.
pub data Events { actions: [Action], ticks: [Size], bounds: [Size] }
  where actions.size == ticks.size, bounds.size > 0

pub fn Events.possession_count(self) -> Size { @bounds.size - 1 }
