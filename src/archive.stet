// A file of seasons. Each block can be read by itself, so that they can be searched on several
// cores, and memory doesn't grow with their number. Numbers are little-endian.
//
//   8 bytes   "plays v2"
//   8 bytes   the number of seasons
//   for each  the number of its blocks in 8 bytes, the size of each in 8 bytes, and then the blocks
//
// In a file that begins "plays v1", a season is its size in 8 bytes, and then what old_format
// reads.
import cores
import io
import ./block { Block }
import ./old_format

const magic = "plays v2"
const old_magic = "plays v1"
const number_size = 8

pub type Unreadable = not_an_archive | wrong_size | damaged_season(Int)

Unreadable is Shown {
  fn text(self) -> LogLine {
    match self {
      :not_an_archive => "that isn't a file of seasons, which `plays make` writes"
      :wrong_size => "the file is damaged: it's been cut short, or added to"
      :damaged_season(number) => "the file is damaged, in season {number}"
    }
  }
}

// Saves the seasons numbered from 1 to `count`. It makes a few at a time, on all cores.
pub fn save(path: Path, count: Int, make_blocks: concurrent fn(Int) -> List<List<u8>>) {
  io.save_with(path, add => {
    add(magic)
    add(u64(count).le_bytes())
    batch_size = cores.count()
    for done in 0..count by batch_size {
      numbers = List.filled_by(min(batch_size, count - done), i => done + i + 1)
      for blocks in cores.map(numbers, number => make_blocks(number)) {
        add(u64(blocks.size).le_bytes())
        for bytes in blocks { add(u64(bytes.size).le_bytes()) }
        for bytes in blocks { add(bytes) }
      }
    }
  })
}

// Bytes that are read together: a block, or a whole season in the old format.
pub type Part { pub readonly season: Int, offset: Size, size: Size }

pub type Archive { file: io.File, pub readonly is_old: Bool, seasons: List<List<Part>> }

pub fn open(path: Path) -> Archive {
  file = io.open(path)
  file_size = file.size()
  start = file.read_exact(0, magic.size) else fail Unreadable.not_an_archive
  is_old = start == old_magic.bytes
  if not is_old and start != magic.bytes { fail Unreadable.not_an_archive }

  var seasons = List<List<Part>>(), offset = magic.size + number_size
  for index in 0..read_number(file, magic.size) {
    var part_count = 1
    if not is_old {
      part_count = read_number(file, offset)
      offset += number_size
    }

    if part_count > (file_size - offset) / number_size { fail Unreadable.wrong_size }
    sizes = file.read_exact(offset, part_count * number_size) else fail Unreadable.wrong_size
    offset += sizes.size

    var parts = List<Part>()
    for at in 0..sizes.size by number_size {
      size = Size.of(sizes.load_le64(at)) else fail Unreadable.wrong_size
      if size > file_size - offset { fail Unreadable.wrong_size }
      parts.push(Part { season: index + 1, offset, size })
      offset += size
    }

    seasons.push(parts)
  }

  if offset != file_size { fail Unreadable.wrong_size }
  Archive { file, is_old, seasons }
}

fn read_number(file: io.File, offset: Int) -> Size {
  bytes = file.read_exact(offset, number_size) else fail Unreadable.wrong_size
  Size.of(bytes.load_le64(0)) else fail Unreadable.wrong_size
}

pub fn Archive.season_count(self) -> Size { @seasons.size }

// Seasons are numbered from 1.
pub fn Archive.season_numbers(self) -> List<Int> { List.filled_by(@seasons.size, i => i + 1) }

pub fn Archive.parts(self, season: Int) -> [Part] { @seasons[season - 1] }

// Passes each of a season's blocks to `visit`, in order. It may find damage after it's passed some.
pub fn Archive.read_season(self, season: Int, visit: fn(Block)) {
  var buffer = List<u8>(), possession_count = 0, is_in_order = true
  for part in @parts(season) {
    @read_part(part, edit buffer, next => {
      if next.first_possession != possession_count { is_in_order = false }
      possession_count += next.possessions.count
      visit(next)
    })
  }

  if not is_in_order { fail Unreadable.damaged_season(season) }
}

// `buffer` is only room to read into, which can be used again.
pub fn Archive.read_part(self, part: Part, edit buffer: List<u8>, visit: fn(Block)) {
  if buffer.size < part.size { buffer = List.filled(part.size + part.size / 16, u8(0)) }
  if @file.read_at(part.offset, edit buffer[..part.size]) < part.size { fail Unreadable.wrong_size }

  bytes = buffer[..part.size]
  damage = Unreadable.damaged_season(part.season)
  if not @is_old { return visit(block.decode(bytes) else fail damage) }
  for converted in old_format.to_blocks(bytes) else fail damage {
    visit(block.decode(converted) else fail damage)
  }
}
