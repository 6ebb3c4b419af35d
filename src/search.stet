// Finds the possessions that have some actions in order, by leaping from one action to the next.
import ./action { Action }
import ./season { Possession, Season }

pub data Query { wanted: List<Action>, ruled_out: List<Action> = [], max_ticks: Int? = none }
  where wanted.size > 0

// The events from `first` to `last`, including both, and the time between those two.
pub data Stretch { first: Size, last: Size, ticks: Int } where first <= last

// A possession, its tightest stretch, and all the points that the possession scored.
pub data Match { possession: Possession, stretch: Stretch, points: Size }
  where possession.start <= stretch.first, stretch.last < possession.end

pub type Findings { pub readonly matches: List<Match> = [], pub readonly points: Int = 0 }
  // No possession is listed twice, and the total has each listed possession's points once.
  claim every later in 0..@matches.size {
    every earlier in 0..later {
      @matches[earlier].possession.number < @matches[later].possession.number
    }
  }
  claim @points == @matches.sum(found => found.points)

fn Findings.add(edit self, found: Match) {
  require @matches.last() is not some(previous)
    or previous.possession.number < found.possession.number

  @matches.push(found)
  @points += found.points
}

// A stretch with a smaller key is tighter: it took less time, or as long and fewer events.
pub fn Stretch.looseness(self) -> (Int, Int) { (@ticks, @last - @first) }

// The stretch is within the time limit, and has no action that's been ruled out.
spec fn keeps_the_rules(season: Season, query: Query, stretch: Stretch) -> Bool {
  stretch.last < season.event_count()
    and stretch.ticks == season.tick_of(stretch.last) - season.tick_of(stretch.first)
    and (query.max_ticks is not some(limit) or stretch.ticks <= limit)
    and every action in query.ruled_out {
      season.count(action, stretch.first, stretch.last + 1) == 0
    }
}

// Returns a match for each possession that has one, in the order they were played. It only visits
// the possessions that have the rarest of the wanted actions.
pub fn find(season: Season, query: Query) -> Findings {
  claim every found in result.matches { keeps_the_rules(season, query, found.stretch) }

  size = season.event_count()
  rarest = query.wanted.min_by(action => season.count(action, 0, size))
    else panic("a query wants an action")

  var findings = Findings {}, start = 0
  while season.first(rarest, start, size) is some(event) {
    possession = season.possession_of(event)
    if tightest_stretch(season, query, possession) is some(stretch) {
      points = season.points(possession.start, possession.end)
      findings.add(Match { possession, stretch, points })
    }

    start = possession.end
  }

  findings
}

// Leaping forward through the wanted actions finds the earliest end, and leaping back from there
// finds the latest start. Only such stretches need trying, since any other contains one of them,
// which is tighter and breaks no rule that the longer one keeps.
fn tightest_stretch(season: Season, query: Query, possession: Possession) -> Stretch? {
  claim if result is some(stretch) { keeps_the_rules(season, query, stretch) }

  var best: Stretch? = none, start = possession.start
  while leap_forward(season, query.wanted, start, possession.end) is some(last) {
    first = leap_back(season, query.wanted, start, last)
    stretch = Stretch { first, last, ticks: season.tick_of(last) - season.tick_of(first) }
    is_tighter = best is not some(other) or stretch.looseness() < other.looseness()
    if is_tighter and is_allowed(season, query, stretch) { best = stretch }
    start = first + 1
  }

  best
}

// Returns the earliest event by which all the actions have happened in order, in `start..end`.
fn leap_forward(season: Season, wanted: [Action], start: Size, end: Size) -> Size? {
  var next = start
  for action in wanted { next = (try season.first(action, next, end)) + 1 }
  next - 1
}

// Returns the latest event from which the actions happen in order, where `last` is the last of
// them.
fn leap_back(season: Season, wanted: [Action], start: Size, last: Size) -> Size {
  var first = last
  for action in reverse wanted[..wanted.size - 1] {
    first = season.last(action, start, first) else panic("the leap forward passed this action")
  }

  first
}

fn is_allowed(season: Season, query: Query, stretch: Stretch) -> Bool {
  if query.max_ticks is some(limit) and stretch.ticks > limit { return false }
  query.ruled_out.all(action => season.count(action, stretch.first, stretch.last + 1) == 0)
}
