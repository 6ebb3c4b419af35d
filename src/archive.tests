import random
import system { FakeDisk }
import ./action { Action }
import ./plain_archive { file_of, v1_file_of }
import ./samples { Event }

with Fs, Disk, FileInfo, FileControl = FakeDisk.new()

type Season = List<List<Event>>

// Returns the file that `save` writes, with a block for each possession.
fn saved(seasons: [Season]) -> List<u8> {
  save(
    "saved",
    :v3,
    seasons.size,
    fill: add => for index, season in seasons {
      for bytes in samples.blocks_of(season, 1) { add(index + 1, bytes) }
    },
  )

  io.read("saved")
}

// Writes over the file in place, as cp does, so that whoever has it open sees the new bytes.
fn overwrite(path: Path, bytes: [u8]) {
  file = io.open_to_write(path)
  file.resize(0)
  file.write_at(0, bytes)
}

fn Archive.possessions(self, season: Int) -> Season {
  var all = Season()
  @read_season(season, next => all.append(samples.possessions_in(next)))
  all
}

// Returns a file of these seasons in each format, from the earliest. No tick can be over 7200.
fn in_each_format(seasons: [Season]) -> List<List<u8>> {
  blocks = seasons.map(season => samples.blocks_of(season, 1))
  imported = seasons.map(season => samples.imported_blocks_of(samples.as_played(season), 1))
  [v1_file_of(seasons), file_of(blocks, version: 2), saved(seasons), file_of(imported, version: 4)]
}

test "a file that's overwritten while it's open doesn't give the other file's seasons" {
  twos = samples.season_of("pass@0 made_two@3")
  threes = samples.season_of("pass@0 made_three@3")
  format = each(0..4)
  io.save("league", in_each_format([twos, twos])[format])
  seasons = open("league")
  expect seasons.possessions(1) == twos

  overwrite("league", in_each_format([threes, threes])[format])
  expect seasons.possessions(2) fails Unreadable.damaged_season(2)
}

// Returns none if any of the file is refused.
fn Archive.contents(self) -> List<Season>? {
  @season_numbers().map(season => @possessions(season)) catch _ { none }
}

// The blocks of all these leagues are the same size, so any of them fits in another's place.
fn draw_league(edit rng: random.Rng, season_count: Int, block_count: Int) -> List<Season> {
  List.filled_by(season_count, _ => List.filled_by(block_count, _ => [
    Event { action: Action.all[rng.below(Action.all.size)], tick: 0 },
  ]))
}

// Copies a few runs of whole blocks into `file`, from anywhere in it or in `other`. A run may go on
// to the end of the file.
fn patched(edit rng: random.Rng, file: [u8], other: [u8], block_count: Int) -> List<u8> {
  size = samples.blocks_of(samples.season_of("pass@0"))[0].size
  var bytes = copy file
  for _ in 0..rng.below(4) {
    source = if rng.chance(0.5) { file } else { other }
    to = header_size + size * rng.below(block_count + 1)
    from = if rng.chance(0.5) { to } else { header_size + size * rng.below(block_count + 1) }
    count = min(size * rng.between(1, 3), file.size - max(from, to))
    bytes[to..][..count].copy_from(source[from..][..count])
  }

  bytes
}

test "a mix of sound files is refused, unless it's just one of them" (seed: u32) {
  var rng = random.new(seed)
  (season_count, block_count) = (rng.between(1, 3), rng.between(1, 3))
  league = draw_league(edit rng, season_count, block_count)
  other = draw_league(edit rng, season_count, block_count)
  (file, other_file) = (saved(league), saved(other))
  mix = patched(edit rng, file, other_file, season_count * block_count)

  io.save("league", mix)
  found = open("league").contents() catch _ { none }
  expect found == if mix == file { league } else if mix == other_file { other } else { none }
}

test "an open file gives the seasons that it had when it was opened, or is refused" (seed: u32) {
  var rng = random.new(seed)
  (season_count, block_count) = (rng.between(1, 3), rng.between(1, 3))
  league = draw_league(edit rng, season_count, block_count)
  (file, other_file) = (saved(league), saved(draw_league(edit rng, season_count, block_count)))

  io.save("league", file)
  seasons = open("league")
  expect seasons.contents() == league

  overwrite("league", patched(edit rng, file, other_file, season_count * block_count))
  expect seasons.contents() is not some(found) or found == league
}

test "a file that names the wrong format is refused" {
  season = samples.season_of("pass@0 | made_two@3")
  for format, file in in_each_format(List.filled(each(1, 2, 6, 7), season)) {
    for named, digit in "1234".bytes {
      io.save("league", concat([file[..7], [digit], file[8..]]))
      found = open("league").contents() catch _ { none }
      expect (found is not none) == (named == format)
    }
  }
}

test "a file that's put there while seasons are being saved isn't replaced" {
  if each(false, true) { _ = saved([samples.season_of("pass@0")]) }
  expect save("saved", :v3, 1, fill: add => {
    add(1, samples.blocks_of(samples.season_of("pass@0"))[0])
    overwrite("saved", "game,quarter\n")
  }) fails WouldDestroy { name: "saved" }

  expect io.read_text("saved") == "game,quarter\n"
  expect io.list_names(".") == ["saved"]
}
