// Makes up a file's seasons on all cores, and saves their blocks while more are being played.
import cores
import io
import queue { Queue, Request, Response }
import ./archive
import ./dice
import ./simulation { Games, Seasons, round_count }

// This many seasons are played together, and take turns in the file, a round at a time. So the
// file is the same on any number of cores.
const wave_size = 128

// A group of seasons is played on one core. These are its blocks for one round, by season.
type Round = List<List<List<u8>>>

// Each group has a queue, in which its rounds wait to be saved.
port Outbox {
  handle(group: Int, take request: Request<Round>) -> Response<Round>
}

locked type Tray { rounds: Queue<Round> }

Tray is Outbox {
  fn handle(edit self, _group: Int, take request: Request<Round>) -> Response<Round> {
    @rounds.handle(request)
  }
}

pub fn make(path: Path, seed: Int, season_count: Int, games: Games) {
  // With few seasons, a core that plays them all is nearly as quick as several would be.
  largest_wave = min(season_count, wave_size)
  group_count = max(min(cores.count(), largest_wave.ceil_div(8)), largest_wave.ceil_div(dice.width))
  plan = Plan { seed, season_count, games, group_count }

  var trays = List.filled_by(group_count, _ => Tray { rounds: Queue.new(1) })
  with Outbox = edit trays {
    cores.each(group_count + 1, core => if core == 0 {
      plan.save(path)
    } else {
      plan.play(core - 1)
    })
  }
}

type Plan { seed: Int, season_count: Int, games: Games, group_count: Int }

// Returns the first of a group's seasons in the wave that follows `done` others, and how many it
// has.
fn Plan.share(self, done: Int, group: Int) -> (Int, Int) {
  size = min(wave_size, @season_count - done)
  (start, end) = (size * group / @group_count, size * (group + 1) / @group_count)
  (done + start + 1, end - start)
}

fn Plan.play(self, group: Int) {
  for done in 0..@season_count by wave_size {
    (first, count) = @share(done, group)
    if count == 0 { continue }

    var seasons = Seasons.new(@seed, first, count, @games)
    for round in 0..round_count(@games) {
      if not queue.put(request => Outbox.handle(group, request), seasons.play_round(round)) {
        return
      }
    }
  }
}

fn Plan.save(self, path: Path) {
  archive.save(path, :v3, @season_count, add => {
    for done in 0..@season_count by wave_size {
      for _ in 0..round_count(@games) {
        for group in 0..@group_count {
          (first, count) = @share(done, group)
          if count == 0 { continue }

          :ok(round) = queue.pop<Round>(request => Outbox.handle(group, request))
            else fail io.error(path, :canceled)
          for lane, blocks in round {
            for bytes in blocks { add(first + lane, bytes) }
          }
        }
      }
    }
  })
}
