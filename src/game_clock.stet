// Turns a season's ticks into games, quarters and the time on the scoreboard. Made-up games follow
// one another with no gap, and none goes to overtime. Imported ones go by a list of their periods.

pub const ticks_per_second = 10
pub const ticks_per_quarter = 12 * 60 * ticks_per_second
const ticks_per_overtime = 5 * 60 * ticks_per_second
pub const quarters_per_game = 4

// Games and quarters are numbered from 1.
pub data GameTime { game: Int, quarter: Int, ticks_left: Size }

pub fn time_at(tick: Size) -> GameTime {
  quarters_played = tick / ticks_per_quarter
  GameTime {
    game: quarters_played / quarters_per_game + 1,
    quarter: quarters_played % quarters_per_game + 1,
    ticks_left: ticks_per_quarter - tick % ticks_per_quarter,
  }
}

// A quarter or an overtime of an imported season. Its clock reads 0:00 at the tick `horn`, and its
// first event is on the tick after the horn before. So what was skipped takes up no ticks, and the
// waits between events stay short enough for a few bits.
pub data Period { game: u16, quarter: u16, horn: u32 }

pub spec fn are_in_order(periods: [Period]) -> Bool {
  every later in 0..periods.size {
    every earlier in 0..later { periods[earlier].horn < periods[later].horn }
  }
}

// What the periods mean: a tick is in the first whose horn hasn't gone.
pub spec fn is_time_of(time: GameTime, periods: [Period], tick: Int) -> Bool {
  any at in 0..periods.size {
    (at == 0 or periods[at - 1].horn < tick)
      and periods[at].game == time.game
      and periods[at].quarter == time.quarter
      and periods[at].horn == tick + time.ticks_left
  }
}

// Returns the position of the period that has this tick.
pub inline fn period_at(periods: [Period], tick: Int) -> Size {
  periods.partition_point(period => period.horn < tick)
}

pub inline fn time_in(periods: [Period], tick: Size) -> GameTime {
  claim every time: GameTime {
    if are_in_order(periods) and is_time_of(time, periods, tick) { result == time }
  }

  period = periods[period_at(periods, tick)]
  GameTime { game: period.game, quarter: period.quarter, ticks_left: Int(period.horn) - tick }
}

// Gives an imported season's events their ticks. `tick` is the latest event's.
pub type Timeline { pub readonly periods: List<Period> = [], tick: Size = 0 }
  claim are_in_order(@periods)
  claim if @periods.last() is some(last) { @tick <= last.horn } else { @tick == 0 }
  claim @periods.size < 2 or @periods[@periods.size - 2].horn < @tick

pub fn Timeline.new() -> Timeline { Timeline {} }

// Returns the next event's tick. Events have to come in the order they were played.
pub fn Timeline.add(edit self, time: GameTime) -> Size {
  // The tick stands for this time, and earlier ticks stand for what they did.
  claim is_time_of(time, @periods, result)
  claim every tick: Int {
    every earlier: GameTime {
      if is_time_of(earlier, old @periods, tick) { is_time_of(earlier, @periods, tick) }
    }
  }

  var tick = 0
  if @periods.last() is some(last) {
    if last.game == time.game and last.quarter == time.quarter {
      tick = Int(last.horn) - time.ticks_left
      if tick < @tick { panic("the clock ran backward") }
      @tick = tick
      return tick
    }

    tick = Int(last.horn) + 1
  }

  horn = u32(tick + time.ticks_left)
  @periods.push(Period { game: u16(time.game), quarter: u16(time.quarter), horn })
  @tick = tick
  tick
}

// Returns the time that's left in the quarter, such as 7:04.5.
pub fn GameTime.scoreboard(self) -> Text {
  seconds = @ticks_left / ticks_per_second
  "{seconds / 60}:{(seconds % 60).zero_pad(2)}.{@ticks_left % ticks_per_second}"
}

// Returns the ticks that are left at a time such as 7:04, 07:04 or 7:04.5, if this quarter has it.
pub fn read_scoreboard(text: Str, quarter: Int) -> Size? {
  (whole, fraction) = text.cut('.')
  (minutes, some(seconds)) = whole.cut(':') else return none
  tenths = fraction else "0"
  if minutes.size > 2 or seconds.size != 2 or tenths.size != 1 { return none }

  second = try seconds.parse_digits(10)
  ticks = (60 * (try minutes.parse_digits(10)) + second) * ticks_per_second
    + (try tenths.parse_digits(10))
  length = if quarter > quarters_per_game { ticks_per_overtime } else { ticks_per_quarter }
  if second < 60 and ticks <= length { ticks } else { none }
}

pub fn seconds_text(ticks: Int) -> Text { "{ticks / ticks_per_second}.{ticks % ticks_per_second}" }

// Rounds down, so that a limit between two ticks is never exceeded.
pub fn whole_ticks_in(limit: Duration) -> Int {
  claim is_limit_in_ticks(result, limit)

  limit.ms().floor_div(1000 / ticks_per_second)
}

// So many tenths of a second are within the limit, and one more is over it.
pub spec fn is_limit_in_ticks(ticks: Int, limit: Duration) -> Bool {
  100_000 * ticks <= limit.micros() < 100_000 * (ticks + 1)
}

expect time_at(0) == GameTime { game: 1, quarter: 1, ticks_left: 7200 }
expect time_at(28_799) == GameTime { game: 1, quarter: 4, ticks_left: 1 }
expect time_at(36_000) == GameTime { game: 2, quarter: 2, ticks_left: 7200 }
expect time_at(0).scoreboard() == "12:00.0" and time_at(2955).scoreboard() == "7:04.5"
expect whole_ticks_in(1.5s) == 15 and whole_ticks_in(1_599_999us) == 15
expect read_scoreboard(each("7:04", "07:04", "7:04.0"), 1) == 4240

expect read_scoreboard(
  each("", "7", ":04", "7:4", "7:004", "007:04", "7:60", "+7:04", "0:07:04"),
  1,
) is none

expect read_scoreboard(each("7:04.", "7:04.50", "7:04.x", "7:04,5", "7.5:04", " 7:04"), 1) is none

test "every time on a quarter's or an overtime's scoreboard is read back, and no later one is" {
  (quarter, length) = each((1, 7200), (4, 7200), (5, 3000), (14, 3000))
  for ticks_left in 0..8000 {
    found = read_scoreboard(GameTime { game: 1, quarter, ticks_left }.scoreboard(), quarter)
    expect found == if ticks_left <= length { ticks_left } else { none }
  }
}
