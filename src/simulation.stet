// Makes up a season. Each action is drawn from those that tend to follow the one before, and
// actions that pull the defense apart make the next shot likelier to go in.
import random { Rng }
import ./action { Action }
import ./game_clock { quarters_per_game, ticks_per_quarter, ticks_per_second }
import ./events { Event }

pub const full_season = 1230

pub type Games = Int where 1 <= it <= full_season

const shot_clock = 24 * ticks_per_second
const shot_clock_after_reset = 14 * ticks_per_second

// Returns the season's possessions. The same seed and season number always give the same ones.
pub fn play_season(seed: Int, season_number: Int, games: Games) -> List<List<Event>> {
  var rng = random.stream(seed, season_number), possessions = List<List<Event>>()
  for quarter in 0..games * quarters_per_game {
    buzzer = (quarter + 1) * ticks_per_quarter
    var opening = Event { action: :inbound, tick: quarter * ticks_per_quarter }
    while opening.tick < buzzer {
      var offense = Offense { tick: opening.tick, deadline: opening.tick + shot_clock }
      offense.record(opening.action)
      next_opening = offense.play(edit rng, opening.action)
      opening = Event { action: next_opening, tick: offense.tick + rng.between(0, 20) }

      offense.events.retain(event => event.tick < buzzer)
      possessions.push(take offense.events)
    }
  }

  possessions
}

// A possession in progress. `edge` is added to the percent chance that a shot goes in.
type Offense { events: List<Event> = [], tick: Size, deadline: Size, edge: Int = 0 }

fn Offense.record(edit self, action: Action) { @events.push(Event { action, tick: @tick }) }

// Plays until the other team has the ball, and returns the action by which they got it.
fn Offense.play(edit self, edit rng: Rng, opening: Action) -> Action {
  var previous = opening
  loop {
    @tick = min(@tick + rng.between(5, longest_wait(previous)), @deadline)
    var action = draw(edit rng, followers(previous))
    if @tick == @deadline { (action, @edge) = (draw(edit rng, at_the_horn), -10) }

    match action {
      :missed_two | :missed_three => {
        if @shoot(edit rng, is_three: action == :missed_three) { return :inbound }
        if rng.below(100) >= 26 { return :defensive_rebound }
        @tick += rng.between(5, 20)
        @deadline = @tick + shot_clock_after_reset
        action = :offensive_rebound
      }
      :turnover => {
        @record(:turnover)
        return if rng.below(100) < 55 { :steal } else { :inbound }
      }
      :foul | :timeout => {
        @record(action)
        if action == :foul and rng.below(100) < 60 { return @shoot_free_throws(edit rng, 2) }
        if action == :foul { @deadline = max(@deadline, @tick + shot_clock_after_reset) }
        action = :inbound
      }
      else => {}
    }

    @record(action)
    @edge = @edge * 2 / 3 + edge_from(action)  // The defense recovers a little with each action.
    previous = action
  }
}

// Returns whether the shot went in.
fn Offense.shoot(edit self, edit rng: Rng, is_three: Bool) -> Bool {
  (percent, made, missed) = if is_three {
    (33, Action.made_three, Action.missed_three)
  } else {
    (48, Action.made_two, Action.missed_two)
  }

  is_made = rng.below(100) < percent + @edge
  @record(if is_made { made } else { missed })
  if is_made and not is_three and rng.below(100) < 8 {
    @record(:foul)
    _ = @shoot_free_throws(edit rng, 1)
  }

  is_made
}

// The clock is stopped for free throws. Returns the action by which the other team gets the ball.
fn Offense.shoot_free_throws(edit self, edit rng: Rng, count: Int) -> Action {
  var is_made = false
  for _ in 0..count {
    is_made = rng.below(100) < 78
    @record(if is_made { :made_free_throw } else { :missed_free_throw })
  }

  if is_made { :inbound } else { :defensive_rebound }
}

// The most ticks that can pass between an action and the next.
table longest_wait(action: Action) -> Int {
  :inbound or :defensive_rebound     => 85
  :dribble or :isolation or :post_up => 50
  :lob or :pump_fake or :corner_pass => 12
  else                               => 28
}

table edge_from(action: Action) -> Int {
  :lob                              => 18
  :steal or :cut or :drive or :roll => 8
  :corner_pass or :double_team      => 5
  :screen or :pop or :handoff       => 3
  :isolation or :switch             => -3
  else                              => 0
}

// Actions and their chances, in percent. A miss stands for a shot, which may yet go in.
type Chances = [(Action, Int)]

fn draw(edit rng: Rng, chances: Chances) -> Action {
  var left = rng.below(100)
  for (action, percent) in chances {
    if left < percent { return action }
    left -= percent
  }

  panic("the chances add up to 100")
}

fn followers(action: Action) -> Chances {
  match action {
    :inbound | :defensive_rebound => bringing_it_up
    :steal => on_the_break
    :dribble | :pass | :handoff => on_the_perimeter
    :screen => after_a_screen
    :switch => against_a_mismatch
    :roll | :cut => toward_the_rim
    :pop | :double_team => with_a_man_open
    :drive => in_the_lane
    :entry_pass | :offensive_rebound => under_the_basket
    :post_up | :isolation => one_on_one
    :corner_pass | :pump_fake => facing_a_closeout
    :lob => above_the_rim
    :foul | :timeout | :turnover | :missed_free_throw | :missed_two | :missed_three
      | :made_free_throw | :made_two | :made_three => panic("play doesn't go on from {action.name}")
  }
}

const bringing_it_up: Chances = [(:dribble, 62), (:pass, 35), (:timeout, 2), (:turnover, 1)]
const on_the_break: Chances = [(:drive, 50), (:pass, 25), (:dribble, 15), (:lob, 10)]

const on_the_perimeter: Chances = [
  (:pass, 25),
  (:screen, 20),
  (:dribble, 12),
  (:drive, 9),
  (:missed_three, 9),
  (:handoff, 6),
  (:cut, 5),
  (:entry_pass, 4),
  (:isolation, 3),
  (:corner_pass, 3),
  (:turnover, 2),
  (:foul, 2),
]

const after_a_screen: Chances = [
  (:drive, 26),
  (:roll, 22),
  (:switch, 16),
  (:pop, 10),
  (:pass, 9),
  (:missed_three, 8),
  (:double_team, 6),
  (:turnover, 3),
]

const against_a_mismatch: Chances = [(:pass, 35), (:isolation, 25), (:drive, 22), (:entry_pass, 18)]

const toward_the_rim: Chances = [
  (:pass, 36),
  (:drive, 22),
  (:entry_pass, 20),
  (:corner_pass, 12),
  (:lob, 10),
]

const with_a_man_open: Chances = [
  (:pass, 55),
  (:corner_pass, 20),
  (:missed_three, 17),
  (:turnover, 8),
]

const in_the_lane: Chances = [
  (:missed_two, 42),
  (:corner_pass, 17),
  (:pass, 15),
  (:foul, 14),
  (:turnover, 8),
  (:lob, 4),
]

const under_the_basket: Chances = [
  (:missed_two, 36),
  (:pass, 24),
  (:post_up, 22),
  (:foul, 8),
  (:pump_fake, 6),
  (:turnover, 4),
]

const one_on_one: Chances = [
  (:missed_two, 40),
  (:drive, 18),
  (:double_team, 14),
  (:pass, 12),
  (:foul, 10),
  (:turnover, 6),
]

const facing_a_closeout: Chances = [
  (:missed_three, 50),
  (:drive, 20),
  (:pass, 20),
  (:pump_fake, 10),
]

const above_the_rim: Chances = [(:missed_two, 80), (:turnover, 12), (:foul, 8)]
const at_the_horn: Chances = [(:missed_three, 45), (:missed_two, 40), (:turnover, 15)]
