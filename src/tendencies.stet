// What tends to follow each action, how soon, and how it changes the next shot's chances.
import ./action { Action }

// The most ticks that can pass between an action and the next.
pub table longest_wait(action: Action) -> Int {
  :inbound or :defensive_rebound     => 85
  :dribble or :isolation or :post_up => 50
  :lob or :pump_fake or :corner_pass => 12
  else                               => 28
}

pub table edge_from(action: Action) -> Int {
  :lob                              => 18
  :steal or :cut or :drive or :roll => 8
  :corner_pass or :double_team      => 5
  :screen or :pop or :handoff       => 3
  :isolation or :switch             => -3
  else                              => 0
}

// Actions and their chances, in percent. A miss stands for a shot, which may yet go in.
pub type Chances = [(Action, Int)]

pub fn followers(action: Action) -> Chances {
  match action {
    :inbound | :defensive_rebound => bringing_it_up
    :steal => on_the_break
    :dribble | :pass | :handoff => on_the_perimeter
    :screen => after_a_screen
    :switch => against_a_mismatch
    :roll | :cut => toward_the_rim
    :pop | :double_team => with_a_man_open
    :drive => in_the_lane
    :entry_pass | :offensive_rebound => under_the_basket
    :post_up | :isolation => one_on_one
    :corner_pass | :pump_fake => facing_a_closeout
    :lob => above_the_rim
    :foul | :timeout | :turnover | :missed_free_throw | :missed_two | :missed_three
      | :made_free_throw | :made_two | :made_three => panic("play doesn't go on from {action.name}")
  }
}

const bringing_it_up: Chances = [(:dribble, 62), (:pass, 35), (:timeout, 2), (:turnover, 1)]
const on_the_break: Chances = [(:drive, 50), (:pass, 25), (:dribble, 15), (:lob, 10)]

const on_the_perimeter: Chances = [
  (:pass, 25),
  (:screen, 20),
  (:dribble, 12),
  (:drive, 9),
  (:missed_three, 9),
  (:handoff, 6),
  (:cut, 5),
  (:entry_pass, 4),
  (:isolation, 3),
  (:corner_pass, 3),
  (:turnover, 2),
  (:foul, 2),
]

const after_a_screen: Chances = [
  (:drive, 26),
  (:roll, 22),
  (:switch, 16),
  (:pop, 10),
  (:pass, 9),
  (:missed_three, 8),
  (:double_team, 6),
  (:turnover, 3),
]

const against_a_mismatch: Chances = [(:pass, 35), (:isolation, 25), (:drive, 22), (:entry_pass, 18)]

const toward_the_rim: Chances = [
  (:pass, 36),
  (:drive, 22),
  (:entry_pass, 20),
  (:corner_pass, 12),
  (:lob, 10),
]

const with_a_man_open: Chances = [
  (:pass, 55),
  (:corner_pass, 20),
  (:missed_three, 17),
  (:turnover, 8),
]

const in_the_lane: Chances = [
  (:missed_two, 42),
  (:corner_pass, 17),
  (:pass, 15),
  (:foul, 14),
  (:turnover, 8),
  (:lob, 4),
]

const under_the_basket: Chances = [
  (:missed_two, 36),
  (:pass, 24),
  (:post_up, 22),
  (:foul, 8),
  (:pump_fake, 6),
  (:turnover, 4),
]

const one_on_one: Chances = [
  (:missed_two, 40),
  (:drive, 18),
  (:double_team, 14),
  (:pass, 12),
  (:foul, 10),
  (:turnover, 6),
]

const facing_a_closeout: Chances = [
  (:missed_three, 50),
  (:drive, 20),
  (:pass, 20),
  (:pump_fake, 10),
]

const above_the_rim: Chances = [(:missed_two, 80), (:turnover, 12), (:foul, 8)]
pub const at_the_horn: Chances = [(:missed_three, 45), (:missed_two, 40), (:turnover, 15)]
