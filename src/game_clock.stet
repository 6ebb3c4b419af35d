// Turns a season's ticks into games, quarters and the time on the scoreboard. A season's games
// follow one another with no gap, and none goes to overtime.

pub const ticks_per_second = 10
pub const ticks_per_quarter = 12 * 60 * ticks_per_second
pub const quarters_per_game = 4

// Games and quarters are numbered from 1.
pub data GameTime { game: Int, quarter: Int, ticks_left: Size }

pub fn time_at(tick: Size) -> GameTime {
  quarters_played = tick / ticks_per_quarter
  GameTime {
    game: quarters_played / quarters_per_game + 1,
    quarter: quarters_played % quarters_per_game + 1,
    ticks_left: ticks_per_quarter - tick % ticks_per_quarter,
  }
}

// Returns the time that's left in the quarter, such as 7:04.5.
pub fn GameTime.scoreboard(self) -> Text {
  seconds = @ticks_left / ticks_per_second
  "{seconds / 60}:{(seconds % 60).zero_pad(2)}.{@ticks_left % ticks_per_second}"
}

pub fn seconds_text(ticks: Int) -> Text { "{ticks / ticks_per_second}.{ticks % ticks_per_second}" }

// Rounds down, so that a limit between two ticks is never exceeded.
pub fn whole_ticks_in(limit: Duration) -> Int {
  claim is_limit_in_ticks(result, limit)

  limit.ms().floor_div(1000 / ticks_per_second)
}

// So many tenths of a second are within the limit, and one more is over it.
pub spec fn is_limit_in_ticks(ticks: Int, limit: Duration) -> Bool {
  100_000 * ticks <= limit.micros() < 100_000 * (ticks + 1)
}

expect time_at(0) == GameTime { game: 1, quarter: 1, ticks_left: 7200 }
expect time_at(28_799) == GameTime { game: 1, quarter: 4, ticks_left: 1 }
expect time_at(36_000) == GameTime { game: 2, quarter: 2, ticks_left: 7200 }
expect time_at(0).scoreboard() == "12:00.0" and time_at(2955).scoreboard() == "7:04.5"
expect whole_ticks_in(1.5s) == 15 and whole_ticks_in(1_599_999us) == 15
