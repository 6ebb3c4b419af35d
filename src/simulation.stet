// Makes up seasons. Each action is drawn from those that tend to follow the one before, and
// actions that pull the defense apart make the next shot likelier to go in.
import masks
import ./block { Writer }
import ./courts { Courts, Log, PackedEvent }
import ./events { Events }
import ./game_clock { quarters_per_game }

pub const full_season = 1230

pub type Games = Int where 1 <= it <= full_season

// The seasons are played a round of games at a time, which makes a block for each.
const games_per_round = 41

pub fn round_count(games: Games) -> Int { games.ceil_div(games_per_round) }

// Up to 32 seasons, which are played side by side. The same seed and season number always give the
// same events.
pub type Seasons { courts: Courts, games: Games, logs: List<Log>, writers: List<Writer> }

pub fn Seasons.new(seed: Int, first_season: Int, count: Int, games: Games) -> Seasons {
  Seasons {
    courts: Courts.new(seed, first_season, count),
    games,
    logs: List.filled(count, Log {}),
    writers: List.filled(count, Writer.new()),
  }
}

// Returns each season's blocks for the round. The rounds have to be played in order, from 0.
pub fn Seasons.play_round(edit self, round: Int) -> List<List<List<u8>>> {
  (first, end) = (round * games_per_round, min((round + 1) * games_per_round, @games))
  @courts.play(u16(first * quarters_per_game), u16(end * quarters_per_game), edit @logs)

  var blocks = List<List<List<u8>>>(), columns = Columns {}
  for lane, log in @logs {
    columns.read(log.events, log.size)
    @writers[lane].add(Events {
      actions: columns.actions[..log.size],
      ticks: columns.ticks[..log.size],
      openings: columns.openings,
    })

    blocks.push(@writers[lane].take_blocks())
  }

  blocks
}

// Room for one season's events, taken apart.
type Columns { actions: List<u8> = [], ticks: List<Int> = [], openings: List<u64> = [] }

// Takes apart the first `size` events. At least 64 more follow them.
simd fn Columns.read(edit self, packed: [PackedEvent], size: Size) {
  @actions.grow_to(size + 64, 0)
  @ticks.grow_to(size + 64, 0)
  @openings.clear()
  for first in 0..=size by 64 {
    part = packed[first..][..64]
    edit actions = @actions[first..][..64]
    edit ticks = @ticks[first..][..64]
    var row = [u8(0); 64]
    for k in 0..64 { row[k] = courts.action_of(part[k]) }
    for k in 0..64 { actions[k] = row[k] }
    for k in 0..64 { ticks[k] = courts.tick_of(part[k]) }
    @openings.push(masks.bitmask_x64(k => courts.is_opening(part[k])))
  }

  events.end_openings(edit @openings, size)
}
