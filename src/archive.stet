// A file of seasons. Each can be read by itself, so that they can be searched on several cores, and
// memory doesn't grow with their number. Numbers are little-endian.
//
//   8 bytes   "plays v1"
//   8 bytes   the number of seasons
//   for each  its size in 8 bytes, and then the season, as season_bytes writes it
import cores
import io
import ./season { Season }
import ./season_bytes

const magic = "plays v1"
const number_size = 8

pub type Unreadable = not_an_archive | wrong_size | damaged_season(Int)

Unreadable is Shown {
  fn text(self) -> LogLine {
    match self {
      :not_an_archive => "that isn't a file of seasons, which `plays make` writes"
      :wrong_size => "the file is damaged: it's been cut short, or added to"
      :damaged_season(number) => "the file is damaged, in season {number}"
    }
  }
}

// Saves the seasons numbered from 1 to `count`. It makes a few at a time, on all cores.
pub fn save(path: Path, count: Int, make_season: concurrent fn(Int) -> Season) {
  io.save_with(path, add => {
    add(magic)
    add(u64(count).le_bytes())
    batch_size = cores.count()
    for done in 0..count by batch_size {
      numbers = List.filled_by(min(batch_size, count - done), i => done + i + 1)
      for bytes in cores.map(numbers, number => season_bytes.encode(make_season(number))) {
        add(u64(bytes.size).le_bytes())
        add(bytes)
      }
    }
  })
}

// Where a season's bytes are.
type Extent { offset: Size, size: Size }

pub type Archive { file: io.File, extents: List<Extent> }

pub fn open(path: Path) -> Archive {
  file = io.open(path)
  file_size = file.size()
  if file.read_exact(0, magic.size) is not some(start) or start != magic.bytes {
    fail Unreadable.not_an_archive
  }

  var extents = List<Extent>(), offset = magic.size + number_size
  for _ in 0..read_number(file, magic.size) {
    size = read_number(file, offset)
    offset += number_size
    if size > file_size - offset { fail Unreadable.wrong_size }
    extents.push(Extent { offset, size })
    offset += size
  }

  if offset != file_size { fail Unreadable.wrong_size }
  Archive { file, extents }
}

fn read_number(file: io.File, offset: Int) -> Size {
  bytes = file.read_exact(offset, number_size) else fail Unreadable.wrong_size
  Size.of(bytes.load_le64(0)) else fail Unreadable.wrong_size
}

pub fn Archive.season_count(self) -> Size { @extents.size }

// Seasons are numbered from 1.
pub fn Archive.season_numbers(self) -> List<Int> { List.filled_by(@extents.size, i => i + 1) }

pub fn Archive.read_season(self, number: Int) -> Season {
  require 1 <= number <= @season_count()

  extent = @extents[number - 1]
  bytes = @file.read_exact(extent.offset, extent.size) else fail Unreadable.wrong_size
  season_bytes.decode(bytes) else fail Unreadable.damaged_season(number)
}
