// Plays up to 32 seasons side by side, one in each lane of a vector. All of them take one stage at
// a time, by looking up its rules in arrays, so that no branch depends on a roll.
import ./dice { Dice, Lanes, width }
import ./game_clock { ticks_per_quarter }
import ./rows { lanes }
import ./stages { Stage }

// An event as it's played: its quarter, its tick in that, whether it opens a possession, and
// its action, in 13, 13, 1 and 5 bits.
pub type PackedEvent = u32

const no_event: PackedEvent = u32.max_value()
const no_action: u8 = 0xff
const opens_possession: u8 = 32

pub inline fn tick_of(event: PackedEvent) -> Size {
  Int((event >> 19) * ticks_per_quarter + ((event >> 6) & 0x1fff))
}

pub inline fn is_opening(event: PackedEvent) -> Bool { event & opens_possession != 0 }

// Returns the action's position in `Action.all`.
pub inline fn action_of(event: PackedEvent) -> u8 { u8(event & 31) }

// A stage's position in `stages.all`.
type StageNumber = u8 where it < 64

fn number_of(stage: Stage) -> StageNumber { u8(stages.all.find(stage) else panic("it's listed")) }

fn by_stage(entry: fn(Stage) -> Int) -> [u8; 64] {
  var entries = [u8(0); 64]
  for number, stage in stages.all { entries[number] = u8(entry(stage)) }
  entries
}

const idle = number_of(:idle)
const tip_off = number_of(:tip_off)

const records = by_stage(stage => {
  action = stage.recorded() else return no_action
  Int(action) + if stage is :tip_off | :opening(_) { opens_possession } else { 0 }
})

const least_waits = by_stage(stage => stage.wait()?.0 else 0)
const wait_counts = by_stage(stage => stage.wait().map(((least, most)) => most - least + 1) else 0)
const roll_counts = by_stage(stage => if stage.next().size > 1 { 100 } else { 0 })

// The shot clock is masked by the first of these, and then raised to the second.
const shot_clock_masks = by_stage(stage => if stage.shot_clock() is :set_to(_) { 0 } else { 0xff })

const least_shot_clocks = by_stage(stage => match stage.shot_clock() {
  :set_to(ticks) | :at_least(ticks) => ticks
  :runs_on => 1
})

// A lane holds its edge plus 10, which stays below 64. That has 7 from `recovered` and 3 from
// `edge_gains`.
const edge_offset = 10
const recovered = list_recovered()

fn list_recovered() -> [u8; 64] {
  var edges = [u8(0); 64]
  for held in 0..64 { edges[held] = u8((held - edge_offset) * 2 / 3 + 7) }
  edges
}

const edge_stays = by_stage(stage => Int(stage.edge() is :stays))
const edge_masks = by_stage(stage => if stage.edge() is :gains(_) { 0xff } else { 0 })

const edge_gains = by_stage(stage => match stage.edge() {
  :gains(gain) => gain + 3
  :set_to(edge) => edge + edge_offset
  :stays => 0
})

// An outcome is a roll, but a shot's has 63 less the held edge added. The last means that the shot
// clock ran out.
const shot_masks = by_stage(stage => if stage is :shot(_) { 63 } else { 0 })
const at_the_horn: u8 = 255

// A stage that ends a possession doesn't roll. It has one of these if the quarter is over.
const possession_ends = by_stage(stage => Int(stage.next() is [(:opening(_), _)]))
const at_a_buzzer: u16 = 1
const at_the_last_buzzer: u16 = 2

const next_stages = list_next_stages()

// At 256 times a stage's number plus an outcome, this has the next stage.
fn list_next_stages() -> [StageNumber; 64 * 256] {
  var next: [StageNumber; 64 * 256] = [idle; 64 * 256]
  for number, stage in stages.all {
    edit row = next[256 * number..][..256]
    var start = 0, end = if stage is :shot(_) { 63 - edge_offset } else { 0 }
    for (following, percent) in stage.next() {
      row[start..].fill(number_of(following))
      end += percent
      start = end
    }

    if possession_ends[number] == 1 {
      (row[at_a_buzzer], row[at_the_last_buzzer]) = (tip_off, idle)
    }

    row[at_the_horn] = number_of(:horn)
  }

  next
}

pub type Courts { count: Int, dice: Dice } where 1 <= count <= width

// The courts are for `count` seasons, whose numbers begin at `first_season`.
pub fn Courts.new(seed: Int, first_season: Int, count: Int) -> Courts {
  Courts { count, dice: Dice.new(seed, first_season) }
}

// One season's events. They're followed by room for at least 64 more.
pub data Log { events: List<PackedEvent> = [], size: Size = 0 }

// The dice are copied here, as the stack is aligned for vectors.
type State {
  dice: Dice,
  stages: Lanes<u8>,
  // How many quarters have begun.
  quarters: Lanes<u16>,
  // The ticks that have been played in the quarter, which stop at its buzzer.
  clocks: Lanes<u16> = [0; width],
  shot_clocks: Lanes<u8> = [0; width],
  edges: Lanes<u8> = [0; width],
}

const tape_size = 128

// Plays the quarters in `first..end`, and puts each season's events in its log.
pub simd fn Courts.play(edit self, first: u16, end: u16, edit logs: [Log]) {
  require first < end, logs.size == @count

  var state = State { dice: @dice, stages: [idle; width], quarters: [first; width] }
  state.stages[..@count].fill(tip_off)
  for edit log in logs { log.size = 0 }

  var tape = [[no_event; width]; tape_size]
  while state.stages.any(stage => stage != idle) {
    if @count <= lanes {
      for turn in 0..tape_size { tape[turn] = state.take_stage(@count, 1, end) }
    } else {
      for turn in 0..tape_size { tape[turn] = state.take_stage(@count, width / lanes, end) }
    }

    for lane in 0..@count {
      edit log = logs[lane]
      log.events.grow_to(log.size + tape_size + 64, 0)
      edit room = log.events[log.size..][..tape_size]
      var count = 0
      for turn in 0..tape_size {
        room[count] = tape[turn][lane]
        count += Int(tape[turn][lane] != no_event)
      }

      log.size += count
    }
  }

  @dice = state.dice
}

// Takes one stage in each of the first `count` lanes, and returns what they recorded. Every value
// fits its lane, as the tables above are built, so the masks and the wrapping sums change nothing.
inline fn State.take_stage(edit self, count: Int, row_count: Int, end: u16) -> Lanes<PackedEvent> {
  require 0 <= count <= width

  now = copy @stages
  waits = @dice.below(look_up(wait_counts, now), row_count)
  rolls = @dice.below(look_up(roll_counts, now), row_count)

  var waited = [u8(0); width], outcomes = [u8(0); width]
  for k in 0..width {
    (stage, edge) = (now[k] & 63, @edges[k] & 63)
    left = max(@shot_clocks[k] & shot_clock_masks[stage], least_shot_clocks[stage])
    waited[k] = min(waits[k] +% least_waits[stage], left)
    @shot_clocks[k] = left - waited[k]
    roll = rolls[k] +% (~edge & shot_masks[stage])
    outcomes[k] = if waited[k] == left { at_the_horn } else { roll }
    changed = (recovered[edge] & edge_masks[stage]) +% edge_gains[stage]
    @edges[k] = if edge_stays[stage] == 1 { edge } else { changed }
  }

  // An event at the buzzer or after it isn't kept. A stage that records nothing is put there too.
  (recorded, ends_possession) = (look_up(records, now), look_up(possession_ends, now))
  var events = [no_event; width], indexes = [u16(0); width], places = [u16(0); width]
  for k in 0..width {
    stage = u16(now[k] & 63)
    clock = if stage == tip_off { 0 } else { @clocks[k] }
    @quarters[k] +%= if stage == tip_off { 1 } else { 0 }
    @clocks[k] = min(clock +% u16(waited[k]), ticks_per_quarter)
    places[k] = if u16(recorded[k]) == no_action { ticks_per_quarter } else { clock }

    buzzer = if @quarters[k] == end { at_the_last_buzzer } else { at_a_buzzer }
    outcome = if @clocks[k] == ticks_per_quarter { buzzer * u16(ends_possession[k]) } else { 0 }

    indexes[k] = (stage << 8) | u16(outcomes[k]) | outcome
  }

  for k in 0..count { @stages[k] = next_stages[indexes[k]] }
  for k in 0..width {
    event = (u32(@quarters[k] -% 1) <<% 19) | (u32(places[k]) << 6) | u32(recorded[k])
    events[k] = if u32(places[k]) < ticks_per_quarter { event } else { no_event }
  }

  events
}

inline fn look_up(entries: [u8; 64], now: Lanes<u8>) -> Lanes<u8> {
  var found = [u8(0); width]
  for k in 0..width { found[k] = entries[now[k] & 63] }
  found
}
