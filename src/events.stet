// Some whole possessions, as plain lists, on their way into a file. A tick is a tenth of a second
// of play since the season began.
import ./rows { bits_from }

// `actions` has each one's position in `Action.all`. `openings` has a bit for each event, which is
// set if it begins a possession, then a 1, and then at least 64 zeros.
pub data Events { actions: [u8], ticks: [Size], openings: [u64] }
  where actions.size == ticks.size, openings.size >= actions.size / 64 + 2

// Returns the bits of `openings` from this event on.
pub inline fn openings_from(openings: [u64], event: Size) -> u64 {
  bits_from(openings[event / 64], openings[event / 64 + 1], u64(event))
}

// Returns `openings` for possessions that begin at these events. The last is the number of events.
pub fn openings_at(bounds: [Size]) -> List<u64> {
  var words = List.filled(bounds[bounds.size - 1] / 64 + 2, u64(0))
  for event in bounds { words[event / 64] |= u64(1) << (event % 64) }
  words
}
