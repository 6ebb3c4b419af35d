// Lemmas for adding up just some of a list of amounts. None of this is compiled.

// Adds up the amounts that the first `count` picks point to.
pub spec fn picked_sum(amounts: [Int], picks: [Int], count: Int) -> Int {
  decreases count

  if count <= 0 { return 0 }
  picked_sum(amounts, picks, count - 1) + (amounts.get(picks.get(count - 1) else -1) else 0)
}

// The picks are in order, and point just once to each amount that isn't 0.
pub spec fn picks_each_once(amounts: [Int], picks: [Int]) -> Bool {
  (every pick in picks { 0 <= pick < amounts.size })
    and (every later in 0..picks.size {
      every earlier in 0..later {
        picks[earlier] < picks[later]
          or (picks[earlier] == picks[later] and amounts[picks[later]] == 0)
      }
    })
    and every at in 0..amounts.size { amounts[at] == 0 or picks.has(at) }
}

pub proof fn picks_add_up(amounts: [Int], picks: [Int]) {
  require picks_each_once(amounts, picks)
  claim picked_sum(amounts, picks, picks.size) == amounts.sum()

  first_picks_add_up(amounts, picks, picks.size)
}

spec fn end_of(picks: [Int], count: Int) -> Int { (picks.get(count - 1) else -1) + 1 }

proof fn first_picks_add_up(amounts: [Int], picks: [Int], count: Int) {
  require picks_each_once(amounts, picks), 0 <= count <= picks.size
  decreases count
  claim picked_sum(amounts, picks, count) == amounts[..end_of(picks, count)].sum()

  if count > 0 { first_picks_add_up(amounts, picks, count - 1) }
}
