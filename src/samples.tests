// Plain lists of events, for the other tests to build seasons from and compare them with.
import random
import ./action { Action }
import ./block { Block, Writer }
import ./events { Events }
import ./game_clock { GameTime, Timeline }
import ./matching { Query }
import ./possession_bits { Span }
import ./scoresheet { Draft }
import ./team { Team }

pub data Event { action: Action, tick: Size }

// An event that comes `wait` ticks after the one before.
pub data NextEvent { action: Action, wait: u16, begins_possession: Bool }

pub fn possessions_of(sequence: [NextEvent]) -> List<List<Event>> {
  var possessions = List<List<Event>>(), tick = 0
  for next in sequence {
    if next.begins_possession or possessions.is_empty() { possessions.push([]) }
    tick += next.wait
    possessions[possessions.size - 1].push(Event { action: next.action, tick })
  }

  possessions
}

// Reads possessions such as "screen@0 drive@15 | pass@20", where each number is a tick.
pub fn season_of(text: Str) -> List<List<Event>> {
  text.split('|').map(possession => possession.words().map(event_of))
}

fn event_of(word: Str) -> Event {
  (name, some(tick)) = word.cut('@') else panic("no tick")
  Event {
    action: Action.from_name(name) else panic("no such action"),
    tick: tick.to_int() else panic("not a tick"),
  }
}

// This follows the rules of basketball, and not the table of actions.
pub fn points_of(events: [Event]) -> Int {
  events.sum(event => match event.action {
    :made_free_throw => 1
    :made_two => 2
    :made_three => 3
    else => 0
  })
}

// Returns the bytes of each block. There's a new one after every `block_size` possessions.
pub fn blocks_of(possessions: [List<Event>], block_size: Int = 1000) -> List<List<u8>> {
  var writer = Writer.new()
  for part in possessions.chunks(block_size) {
    var bounds: List<Size> = [0]
    for own in part { bounds.push(bounds[bounds.size - 1] + own.size) }
    actions = part.flat_map(own => own.map(event => u8(Int(event.action))))
    ticks = part.flat_map(own => own.map(event => Int(event.tick)))
    openings = openings_at(bounds)
    writer.add(Events { actions, ticks, openings })
  }

  writer.take_blocks()
}

// Returns `openings` for possessions that begin at these events. The last is the number of events.
fn openings_at(bounds: [Size]) -> List<u64> {
  var words = List.filled(bounds[bounds.size - 1] / 64 + 2, u64(0))
  for event in bounds { words[event / 64] |= u64(1) << (event % 64) }
  words
}

// Packs all these possessions into one block's windows, even if some are too long for a window.
// Possession n has the events in `bounds[n]..bounds[n + 1]`.
pub fn spans_of(bounds: [Size]) -> List<Span> {
  (openings, size) = (openings_at(bounds), bounds[bounds.size - 1])
  var spans = List<Span>(), start = 0
  while start < size {
    more = possession_bits.pack(openings, start)
    spans.extend(more
      .filter(span => span.starts != 1)
      .map(span => Span { ..span, first: start + span.first }))
    start += more[more.size - 1].first
  }

  spans.grow_to((spans.size + 1).round_up(8), Span { first: size, starts: 1 })
  spans
}

// Returns a block's possessions.
pub fn possessions_in(source: Block) -> List<List<Event>> {
  reader = source.reader()
  reader.possessions().map(possession => {
    var own = List<Event>()
    for slot in possession.start..possession.end {
      if slot % 64 == 63 { continue }
      own.push(Event { action: reader.action_at(slot), tick: reader.tick_at(slot) })
    }

    own
  })
}

// The kind of query that a test draws.
pub data QueryMix {
  // The actions that a step may have, and those that may be ruled out.
  wanted: List<Action>,
  ruled_out: List<Action>,
  most_steps: Int = 3,
  most_choices: Int,
  most_ruled_out: Int = 2,
  // How often there's a time limit, and how many ticks it's less than.
  limit_chance: F64 = 0.5,
  limits_below: Int,
}

pub fn QueryMix.draw(self, edit rng: random.Rng) -> Query {
  Query {
    wanted: List.filled_by(rng.between(1, @most_steps), _ => {
      draw_actions(edit rng, @wanted, rng.between(1, @most_choices))
    }),
    ruled_out: draw_actions(edit rng, @ruled_out, rng.between(0, @most_ruled_out)),
    max_ticks: if rng.chance(@limit_chance) { rng.below(@limits_below) } else { none },
  }
}

// They come in any order, and some may come twice.
fn draw_actions(edit rng: random.Rng, actions: [Action], count: Size) -> List<Action> {
  List.filled_by(count, _ => actions[rng.below(actions.size)])
}

// A possession as the commands print it. Each event's tick is the time since its period's clock
// read 12:00. A made-up one's team is empty.
pub data Played { team: Text, game: Int, quarter: Int, events: List<Event> }

// Puts these possessions in the first quarter of the first game, and gives them all to one team.
pub fn as_played(possessions: [List<Event>]) -> List<Played> {
  possessions.map(events => Played { team: "BOS", game: 1, quarter: 1, events })
}

// Places a made-up season's possessions in their games and quarters.
pub fn as_made_up(possessions: [List<Event>]) -> List<Played> {
  possessions.map(own => {
    quarters = own[0].tick / 7200
    events = own.map(event => Event { ..event, tick: event.tick - 7200 * quarters })
    Played { team: "", game: quarters / 4 + 1, quarter: quarters % 4 + 1, events }
  })
}

// Returns what the scoreboard read at one of a `Played`'s events.
pub fn clock_text(event: Event) -> Text {
  left = 7200 - event.tick
  "{left / 600}:{(left / 10 % 60).zero_pad(2)}.{left % 10}"
}

pub fn team_of(name: Str) -> Team { Team.read(name) else panic("not a team") }

// Draws a season with skipped games, overtimes, events at both ends of a period's clock, and a few
// possessions that are too long for a window. Any team may have the ball at any time.
pub fn draw_played(
  edit rng: random.Rng,
  size: Int,
  teams: [Str],
  actions: [Action],
) -> List<Played> {
  var season = List<Played>(), game = rng.between(1, 3), quarter = rng.between(1, 14), tick = 4200
  for _ in 0..size {
    if rng.chance(0.3) and game < 9999 {
      if quarter < 14 and rng.chance(0.7) {
        quarter = rng.between(quarter + 1, min(quarter + 3, 14))
      } else {
        game = if rng.chance(0.9) { game + 1 } else { rng.between(game + 1, 9999) }
        quarter = if rng.chance(0.3) { quarter } else { rng.between(1, 5) }
      }

      earliest = if quarter > 4 { 4200 } else { 0 }
      tick = [earliest, rng.between(earliest, 7200), 7195, 7200][rng.below(4)]
    }

    var events = List<Event>()
    for _ in 0..(if rng.chance(0.03) { rng.between(62, 66) } else { rng.between(1, 8) }) {
      events.push(Event { action: actions[rng.below(actions.size)], tick })
      tick = min(tick + rng.below(if rng.chance(0.05) { 3000 } else { 3 }), 7200)
    }

    season.push(Played { team: teams[rng.below(teams.size)], game, quarter, events })
  }

  season
}

// Like `blocks_of`, for an imported season.
pub fn imported_blocks_of(season: [Played], block_size: Int = 1000) -> List<List<u8>> {
  var writer = Writer.new(), timeline = Timeline.new()
  for part in season.chunks(block_size) {
    var bounds: List<Size> = [0], actions = List<u8>(), ticks = List<Int>()
    for own in part {
      bounds.push(actions.size + own.events.size)
      for event in own.events {
        actions.push(u8(Int(event.action)))
        time = GameTime { game: own.game, quarter: own.quarter, ticks_left: 7200 - event.tick }
        ticks.push(timeline.add(time))
      }
    }

    (openings, teams) = (openings_at(bounds), part.map(own => team_of(own.team)))
    writer.add(Events { actions, ticks, openings }, Draft { periods: timeline.periods, teams })
  }

  writer.take_blocks()
}
