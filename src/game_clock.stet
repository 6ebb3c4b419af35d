// Turns a season's ticks into games, quarters and the time on the scoreboard. A season's games
// follow one another with no gap, and none goes to overtime.

pub const ticks_per_second = 10
pub const ticks_per_quarter = 12 * 60 * ticks_per_second
pub const quarters_per_game = 4
