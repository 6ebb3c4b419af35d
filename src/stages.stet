// The rules of a possession, as stages that all work in the same way, so that many seasons can be
// played side by side. A stage may record an action, then wait, and then roll for the next stage.
import ./action { Action }
import ./game_clock { ticks_per_second }
import ./tendencies { at_the_horn, edge_from, followers, longest_wait }

pub type Stage =
  | idle             // there's nothing more to play
  | tip_off          // a quarter's first action
  | opening(Action)  // a possession's first action
  | open_play(Action)
  | inbound_after_foul
  | horn  // the shot clock has run out
  | shot(is_three: Bool)
  | miss(Action)
  | made_two
  | made_three
  | chasing_rebound
  | foul
  | foul_on_a_basket
  | extra_free_throw(is_made: Bool)
  | at_the_line
  | first_free_throw(is_made: Bool)
  | last_free_throw(is_made: Bool)
  | timeout
  | turnover
  | change_of_ends(Action)  // the other team is about to get the ball, by this action

const openings: List<Action> = [:inbound, :defensive_rebound, :steal]

pub const all: List<Stage> = list_stages()

fn list_stages() -> List<Stage> {
  var stages: List<Stage> = [:idle, :tip_off, :inbound_after_foul, :horn, :made_two, :made_three]
  stages.extend([:chasing_rebound, :foul, :foul_on_a_basket, :at_the_line, :timeout, :turnover])
  stages.extend([:miss(:missed_two), :miss(:missed_three)])
  for action in openings { stages.extend([:opening(action), :change_of_ends(action)]) }
  for action in Action.all[..Int(Action.foul)] { stages.push(:open_play(action)) }
  for flag in [false, true] {
    stages.extend([
      :shot(flag),
      :extra_free_throw(flag),
      :first_free_throw(flag),
      :last_free_throw(flag),
    ])
  }

  stages
}

pub fn Stage.recorded(self) -> Action? {
  match self {
    :opening(action) | :open_play(action) | :miss(action) => action
    :tip_off | :inbound_after_foul => Action.inbound
    :made_two => Action.made_two
    :made_three => Action.made_three
    :foul | :foul_on_a_basket => Action.foul
    :extra_free_throw(is_made) | :first_free_throw(is_made) | :last_free_throw(is_made) => {
      if is_made { Action.made_free_throw } else { Action.missed_free_throw }
    }
    :timeout => Action.timeout
    :turnover => Action.turnover
    :idle | :horn | :shot(_) | :chasing_rebound | :at_the_line | :change_of_ends(_) => none
  }
}

// Returns the action that play goes on from, while the shot clock runs.
fn Stage.live_action(self) -> Action? {
  if self is :tip_off | :opening(_) | :open_play(_) | :inbound_after_foul {
    @recorded()
  } else {
    none
  }
}

// Returns the fewest and the most ticks that it waits, if it does.
pub fn Stage.wait(self) -> (Int, Int)? {
  if @live_action() is some(action) { return (5, longest_wait(action)) }
  if self is :chasing_rebound { return (5, 20) }
  if self is :made_three | :extra_free_throw(_) | :last_free_throw(_) | :change_of_ends(_) {
    (0, 20)
  } else {
    none
  }
}

pub type ShotClock = runs_on | set_to(Int) | at_least(Int)

pub fn Stage.shot_clock(self) -> ShotClock {
  match self {
    :tip_off | :opening(_) => :set_to(24 * ticks_per_second)
    :open_play(:offensive_rebound) => :set_to(14 * ticks_per_second)
    :inbound_after_foul => :at_least(14 * ticks_per_second)
    // After a shot it can't run out, however long the wait is.
    else => if @live_action() is none and @wait() is some((_, most)) {
      :set_to(most + 1)
    } else {
      :runs_on
    }
  }
}

// The edge is added to the percent chance that a shot goes in. The defense recovers a third of it
// with each action, before that action's gain.
pub type Edge = stays | set_to(Int) | gains(Int)

pub fn Stage.edge(self) -> Edge {
  if self is :tip_off | :opening(_) { return :set_to(0) }
  if self is :horn { return :set_to(-10) }
  if @live_action() is some(action) { :gains(edge_from(action)) } else { :stays }
}

// Returns the stages that can come next, and their chances in percent. If there's just one, it
// doesn't roll. A shot's roll is lowered by the edge.
pub fn Stage.next(self) -> List<(Stage, Int)> {
  match self {
    :idle => [(:idle, 100)]
    :opening(action) | :open_play(action) => stages_of(followers(action))
    :tip_off | :inbound_after_foul => stages_of(followers(:inbound))
    :horn => stages_of(at_the_horn)
    :shot(false) => either(48, :made_two, :miss(:missed_two))
    :shot(true) => either(33, :made_three, :miss(:missed_three))
    :miss(_) => either(26, :chasing_rebound, :change_of_ends(:defensive_rebound))
    :made_two => either(8, :foul_on_a_basket, :change_of_ends(:inbound))
    :made_three | :extra_free_throw(_) | :last_free_throw(true) => [(:opening(:inbound), 100)]
    :last_free_throw(false) => [(:opening(:defensive_rebound), 100)]
    :chasing_rebound => [(:open_play(:offensive_rebound), 100)]
    :foul => either(60, :at_the_line, :inbound_after_foul)
    :at_the_line => either(78, :first_free_throw(true), :first_free_throw(false))
    :first_free_throw(_) => either(78, :last_free_throw(true), :last_free_throw(false))
    :foul_on_a_basket => either(78, :extra_free_throw(true), :extra_free_throw(false))
    :timeout => [(:open_play(:inbound), 100)]
    :turnover => either(55, :change_of_ends(:steal), :change_of_ends(:inbound))
    :change_of_ends(action) => [(:opening(action), 100)]
  }
}

fn either(percent: Int, first: Stage, second: Stage) -> List<(Stage, Int)> {
  [(first, percent), (second, 100 - percent)]
}

fn stages_of(chances: tendencies.Chances) -> List<(Stage, Int)> {
  chances.map(((action, percent)) => (stage_of(action), percent))
}

fn stage_of(action: Action) -> Stage {
  match action {
    :missed_two | :missed_three => :shot(action == :missed_three)
    :foul => :foul
    :timeout => :timeout
    :turnover => :turnover
    else => :open_play(action)
  }
}
