// Some whole possessions, as plain lists, on their way into a file. A tick is a tenth of a second
// of play since the season began.
import ./rows { bits_from, low_bits }

// `actions` has each one's position in `Action.all`. `openings` has a bit for each event, which is
// set if it begins a possession, then a 1, and then at least 64 zeros.
pub data Events { actions: [u8], ticks: [Int], openings: [u64] }
  where actions.size == ticks.size, openings.size >= actions.size / 64 + 2

// Returns the bits of `openings` from this event on.
pub inline fn openings_from(openings: [u64], event: Size) -> u64 {
  bits_from(openings[event / 64], openings[event / 64 + 1], u64(event))
}

// Turns a bit for each of `size` events, and any that follow, into `openings`.
pub fn end_openings(edit words: List<u64>, size: Size) {
  require words.size == size / 64 + 1

  words[size / 64] = (words[size / 64] & low_bits(size % 64)) | (u64(1) << (size % 64))
  words.push(0)
}
