import system { FakeDisk }
import ./samples { Event }

with Fs, Disk, FileInfo, FileControl = FakeDisk.new()

type Season = List<List<Event>>

// Returns the file that `save` writes, with a block for each possession.
fn saved(seasons: [Season]) -> List<u8> {
  save(
    "saved",
    seasons.size,
    add => for index, season in seasons {
      for bytes in samples.blocks_of(season, 1) { add(index + 1, bytes) }
    },
  )

  io.read("saved")
}

// Writes over the file in place, as cp does, so that whoever has it open sees the new bytes.
fn overwrite(path: Path, bytes: [u8]) {
  file = io.open_to_write(path)
  file.resize(0)
  file.write_at(0, bytes)
}

fn Archive.possessions(self, season: Int) -> Season {
  var all = Season()
  @read_season(season, next => all.append(samples.possessions_in(next)))
  all
}

test "a file that's overwritten while it's open doesn't give the other file's seasons" {
  twos = samples.season_of("pass@0 made_two@3")
  threes = samples.season_of("pass@0 made_three@3")
  io.save("league", saved([twos, twos]))
  seasons = open("league")
  expect seasons.possessions(1) == twos

  overwrite("league", saved([threes, threes]))
  expect seasons.possessions(2) fails Unreadable.damaged_season(2)
}
