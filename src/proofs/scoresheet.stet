// Why spreading a bit for each possession over its events marks just a team's.
part of scoresheet

// `word` marks just those of a window's events that are in the team's possessions.
spec fn Scoresheet.marks_team(
  self,
  word: u64,
  wanted: Team,
  starts: SavedBits,
  window: Int,
) -> Bool {
  every bit in 0..64 {
    has_bit(word, bit) == @has_event_of(wanted, starts, 64 * window + bit)
  }
}

// `owned` has a bit for each of the possessions from that of a window's first event on.
spec fn Scoresheet.lists_owned(
  self,
  owned: u64,
  wanted: Team,
  starts: SavedBits,
  window: Int,
) -> Bool {
  first = begun_before(starts, 64 * window) - 1 + Int(has_bit(starts.at(window), 0))
  every n in 0..64 { has_bit(owned, n) == (@team_of(first + n) == wanted) }
}

proof fn spreads_over_possession(events: u64, openings: u64, owned: u64, word: u64, bit: Int) {
  require is_spread(openings, owned, word | 1, 64), is_spread_on(events, openings, word | 1)
  require 0 <= bit < 64
  decreases bit

  spec position = ones_below(word, bit + 1) - Int(has_bit(word, 0))
  claim ones_below(word | 1, bit + 1) == position + 1 and 0 <= position <= bit
  claim has_bit(events, bit) == has_bit(owned, position)

  if bit > 0 {
    spreads_over_possession(events, openings, owned, word, bit - 1)
  }
}

proof fn window_is_marked(
  sheet: Scoresheet,
  wanted: Team,
  starts: SavedBits,
  window: Int,
  owned: u64,
  openings: u64,
) {
  spec word = starts.at(window)

  require window >= 0, sheet.lists_owned(owned, wanted, starts, window)
  require is_spread(openings, owned, word | 1, 64)

  claim sheet.marks_team(spread_on(openings, word | 1) & occupied(word), wanted, starts, window)

  spec events = spread_on(openings, word | 1)
  prove every bit in 0..window_size(word) {
    has_bit(events, bit) == (sheet.team_of(possession_of(starts, 64 * window + bit)) == wanted)
  } by {
    spreads_over_possession(events, openings, owned, word, bit)
    possession_bits.begun_in_window(starts, window, bit + 1)
  }
}
