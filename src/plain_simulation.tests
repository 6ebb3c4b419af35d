// The simulation as it reads most plainly, for tests to compare with. It has to make the same draws
// in the same order, since a seed always gives the same events.
import random { Rng }
import ./action { Action }
import ./game_clock { quarters_per_game, ticks_per_quarter, ticks_per_second }
import ./samples { Event }
import ./tendencies { Chances, at_the_horn, edge_from, followers, longest_wait }

const shot_clock = 24 * ticks_per_second
const shot_clock_after_reset = 14 * ticks_per_second

// Returns the season's possessions. The same seed and season number always give the same ones.
pub fn play_season(seed: Int, season_number: Int, games: Int) -> List<List<Event>> {
  var rng = random.stream(seed, season_number), possessions = List<List<Event>>()
  for quarter in 0..games * quarters_per_game {
    buzzer = (quarter + 1) * ticks_per_quarter
    var opening = Event { action: :inbound, tick: quarter * ticks_per_quarter }
    while opening.tick < buzzer {
      var offense = Offense { tick: opening.tick, deadline: opening.tick + shot_clock }
      offense.record(opening.action)
      next_opening = offense.play(edit rng, opening.action)
      opening = Event { action: next_opening, tick: offense.tick + rng.between(0, 20) }

      offense.events.retain(event => event.tick < buzzer)
      possessions.push(take offense.events)
    }
  }

  possessions
}

// A possession in progress. `edge` is added to the percent chance that a shot goes in.
type Offense { events: List<Event> = [], tick: Size, deadline: Size, edge: Int = 0 }

fn Offense.record(edit self, action: Action) { @events.push(Event { action, tick: @tick }) }

// Plays until the other team has the ball, and returns the action by which they got it.
fn Offense.play(edit self, edit rng: Rng, opening: Action) -> Action {
  var previous = opening
  loop {
    @tick = min(@tick + rng.between(5, longest_wait(previous)), @deadline)
    var action = draw(edit rng, followers(previous))
    if @tick == @deadline { (action, @edge) = (draw(edit rng, at_the_horn), -10) }

    match action {
      :missed_two | :missed_three => {
        if @shoot(edit rng, is_three: action == :missed_three) { return :inbound }
        if rng.below(100) >= 26 { return :defensive_rebound }
        @tick += rng.between(5, 20)
        @deadline = @tick + shot_clock_after_reset
        action = :offensive_rebound
      }
      :turnover => {
        @record(:turnover)
        return if rng.below(100) < 55 { :steal } else { :inbound }
      }
      :foul | :timeout => {
        @record(action)
        if action == :foul and rng.below(100) < 60 { return @shoot_free_throws(edit rng, 2) }
        if action == :foul { @deadline = max(@deadline, @tick + shot_clock_after_reset) }
        action = :inbound
      }
      else => {}
    }

    @record(action)
    @edge = @edge * 2 / 3 + edge_from(action)  // The defense recovers a little with each action.
    previous = action
  }
}

// Returns whether the shot went in.
fn Offense.shoot(edit self, edit rng: Rng, is_three: Bool) -> Bool {
  (percent, made, missed) = if is_three {
    (33, Action.made_three, Action.missed_three)
  } else {
    (48, Action.made_two, Action.missed_two)
  }

  is_made = rng.below(100) < percent + @edge
  @record(if is_made { made } else { missed })
  if is_made and not is_three and rng.below(100) < 8 {
    @record(:foul)
    _ = @shoot_free_throws(edit rng, 1)
  }

  is_made
}

// The clock is stopped for free throws. Returns the action by which the other team gets the ball.
fn Offense.shoot_free_throws(edit self, edit rng: Rng, count: Int) -> Action {
  var is_made = false
  for _ in 0..count {
    is_made = rng.below(100) < 78
    @record(if is_made { :made_free_throw } else { :missed_free_throw })
  }

  if is_made { :inbound } else { :defensive_rebound }
}

fn draw(edit rng: Rng, chances: Chances) -> Action {
  var left = rng.below(100)
  for (action, percent) in chances {
    if left < percent { return action }
    left -= percent
  }

  panic("the chances add up to 100")
}
