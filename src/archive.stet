// A file of seasons. Each block can be read by itself, so that they can be searched on several
// cores, and only their entries are kept in memory. Numbers are little-endian.
//
//   8 bytes   the format's magic, such as "plays v3"
//   8 bytes   the number of seasons
//   48 bytes  zeros
//   blocks    each season's are in order, but the seasons may take turns
//   entries   for each block, its season's number in 8 bytes, its size in 8, and its checksum in 4
//   8 bytes   the number of blocks
//   4 bytes   the CRC-32C of all that, apart from the blocks
//
// In v2, the entries have no checksums. In v1, the number of seasons is followed by each season's
// size in 8 bytes, and then what v1_format reads.
import crc
import io
import system
import ./block { Block }
import ./checksum
import ./v1_format

// `make` writes v3, and `import` writes v4. The earlier two are only read.
pub table Format | magic: Str | lists_checksums: Bool | has_scoresheets: Bool {
  v1             | "plays v1" | false                 | false
  v2             | "plays v2" | false                 | false
  v3             | "plays v3" | true                  | false
  v4             | "plays v4" | true                  | true
}

const magic_size = 8
const number_size = 8
const header_size = block.alignment

fn Format.of_magic(start: [u8]) -> Format? {
  Format.all.first_where(format => start == format.magic.bytes)
}

fn Format.entry_size(self) -> Size {
  2 * number_size + if @lists_checksums { checksum.size } else { 0 }
}

pub type Unreadable =
  | not_an_archive
  // the file's parts don't fill it exactly
  | wrong_size
  // the header or the entries have a wrong checksum, or a season that can't be right
  | damaged_list
  | damaged_season(Int)

Unreadable is Shown {
  fn text(self) -> LogLine {
    match self {
      :not_an_archive => "that isn't a file of seasons, which `plays make` writes"
      // The list is at the end, so cutting the file or adding to it may look like either.
      :wrong_size | :damaged_list => "the file is damaged: it's been cut short, or added to"
      :damaged_season(number) => "the file is damaged, in season {number}"
    }
  }
}

// A file that isn't a file of seasons is never saved over.
pub type WouldDestroy { name: Text }

WouldDestroy is Shown {
  fn text(self) -> LogLine {
    "{system.unquoted_line(@name)} isn't a file of seasons, so it won't be replaced"
  }
}

// Linux caches a file in larger pieces if it's written in large, aligned ones. Those are quicker
// to read back.
const write_size = 512 << 10

// `fill` passes each block, with its season's number, to the function that it's given.
pub fn save<E>(
  path: Path,
  format: Format,
  season_count: Int,
  fill: fn(fn(Int, [u8]) fails io.Error) fails E | io.Error,
) {
  require format is :v3 | :v4

  refuse_other_file(path)
  io.save_with(path, add => {
    var header = concat([format.magic, u64(season_count).le_bytes()])
    header.grow_to(header_size, 0)

    var unwritten = copy header, entries = List<u8>()
    fill((season, bytes) => {
      var rest = bytes
      while unwritten.size + rest.size >= write_size {
        fitting = write_size - unwritten.size
        unwritten.extend(rest[..fitting])
        add(unwritten)
        unwritten.clear()
        rest = rest[fitting..]
      }

      unwritten.extend(rest)
      entries.put_le64(u64(season))
      entries.put_le64(u64(bytes.size))
      entries.extend(bytes[bytes.size - checksum.size..])
    })

    entries.put_le64(u64(entries.size / format.entry_size()))
    entries.put_le32(crc.crc32c(crc.crc32c(0, header), entries))
    add(unwritten)
    add(entries)

    // Filling can take long enough for another file to have been put there.
    refuse_other_file(path)
  })
}

fn refuse_other_file(path: Path) {
  if is_other_file(path) { fail WouldDestroy { name: path.display() } }
}

// Bytes that are read together: a block, or a whole season of a v1 file. They end with their
// own checksum. Knowing that beforehand tells them from other sound bytes in their place.
pub type Part { pub readonly season: Int, offset: Size, size: Size, checksum: u32 }

pub type Archive { file: io.File, format: Format, seasons: List<List<Part>> }

// Returns true if something's there, and it doesn't begin as a file of seasons does. Text may begin
// with a format's name too, but it has no zero byte, as the number of seasons always does.
fn is_other_file(path: Path) -> Bool {
  stat = io.stat(path) else return false
  if stat.kind is not :file { return true }

  var start = [u8(0); magic_size + number_size]
  size = io.open(path).read_at(0, edit start)
  size < magic_size
    or Format.of_magic(start[..magic_size]) is none
    or not start[magic_size..size].has(0)
}

pub fn open(path: Path) -> Archive {
  file = io.open(path)
  start = file.read_exact(0, magic_size) else fail Unreadable.not_an_archive
  format = Format.of_magic(start) else fail Unreadable.not_an_archive
  seasons = if format is :v1 { find_v1_seasons(file) } else { find_blocks(file, format) }
  Archive { file, format, seasons }
}

fn find_blocks(file: io.File, format: Format) -> List<List<Part>> {
  entry_size = format.entry_size()
  entries_end = file.size() - number_size - checksum.size
  if entries_end < header_size { fail Unreadable.wrong_size }
  block_count = read_number(file, entries_end)
  if block_count > (entries_end - header_size) / entry_size { fail Unreadable.wrong_size }

  blocks_end = entries_end - block_count * entry_size
  checked_size = entries_end - blocks_end + number_size
  header = file.read_exact(0, header_size) else fail Unreadable.wrong_size
  tail = file.read_exact(blocks_end, checked_size + checksum.size) else fail Unreadable.wrong_size
  expected = crc.crc32c(crc.crc32c(0, header), tail[..checked_size])
  season_count = number_at(header, magic_size)
  if expected != tail.load_le32(checked_size) or season_count > block_count {
    fail Unreadable.damaged_list
  }

  var seasons = List.filled(season_count, List<Part>()), offset = header_size
  for at in 0..block_count * entry_size by entry_size {
    (season, size) = (number_at(tail, at), number_at(tail, at + number_size))
    if not (1 <= season <= season_count) { fail Unreadable.damaged_list }
    if size > blocks_end - offset { fail Unreadable.wrong_size }

    listed = if format.lists_checksums {
      tail.load_le32(at + 2 * number_size)
    } else {
      checksum_before(file, offset + size)
    }

    seasons[season - 1].push(Part { season, offset, size, checksum: listed })
    offset += size
  }

  if offset != blocks_end { fail Unreadable.wrong_size }
  seasons
}

fn find_v1_seasons(file: io.File) -> List<List<Part>> {
  file_size = file.size()
  var seasons = List<List<Part>>(), offset = magic_size + number_size
  for index in 0..read_number(file, magic_size) {
    size = read_number(file, offset)
    offset += number_size
    if size > file_size - offset { fail Unreadable.wrong_size }
    seasons.push([
      Part { season: index + 1, offset, size, checksum: checksum_before(file, offset + size) },
    ])
    offset += size
  }

  if offset != file_size { fail Unreadable.wrong_size }
  seasons
}

// The earlier formats list no checksums, so a part is held to the one that it has when it's opened.
fn checksum_before(file: io.File, end: Int) -> u32 {
  bytes = file.read_exact(end - checksum.size, checksum.size) else fail Unreadable.wrong_size
  bytes.load_le32(0)
}

fn read_number(file: io.File, offset: Int) -> Size {
  number_at(file.read_exact(offset, number_size) else fail Unreadable.wrong_size, 0)
}

fn number_at(bytes: [u8], at: Int) -> Size {
  Size.of(bytes.load_le64(at)) else fail Unreadable.wrong_size
}

pub fn Archive.has_teams(self) -> Bool { @format.has_scoresheets }

pub fn Archive.season_count(self) -> Size { @seasons.size }

// Seasons are numbered from 1.
pub fn Archive.season_numbers(self) -> List<Int> { List.filled_by(@seasons.size, i => i + 1) }

// A piece of the reading of a whole file, which any core can do.
pub type Job = check(season: Int) | read(Part)

// Returns a job to read each part, in order. If they're finished in that order, a season's damage
// is found before any of its blocks has been used.
pub fn Archive.jobs(self) -> List<Job> {
  var jobs = List<Job>()
  for index, parts in @seasons {
    // A v1 season is a single part, so reading it checks it all.
    if @format is not :v1 { jobs.push(:check(index + 1)) }
    for part in parts { jobs.push(:read(part)) }
  }

  jobs
}

// Passes each of a season's blocks to `visit`, in order. It may find damage after it's passed some,
// but it passes none that's out of place.
pub fn Archive.read_season<E>(self, season: Int, visit: fn(Block) fails E) {
  claim if succeeds { Archive.read_part.calls.size == @seasons[season - 1].size } except [visit]

  var buffer = List<u8>(), possession_count = 0, is_in_order = true
  for part in @seasons[season - 1] {
    @read_part(part, edit buffer, next => {
      if next.first_possession != possession_count { is_in_order = false }
      possession_count += next.possessions.count
      if is_in_order { visit(next) }
    })
  }

  if not is_in_order { fail Unreadable.damaged_season(season) }
}

// `buffer` is only room to read into, which can be used again.
pub fn Archive.read_part<E>(self, part: Part, edit buffer: List<u8>, visit: fn(Block) fails E) {
  // A damaged block is never passed over.
  claim if succeeds {
    block.decode never returned none and v1_format.to_blocks never returned none
  } except [visit]

  if buffer.size < part.size { buffer = List.filled(part.size + part.size / 16, u8(0)) }
  if @file.read_at(part.offset, edit buffer[..part.size]) < part.size { fail Unreadable.wrong_size }

  bytes = buffer[..part.size]
  damage = Unreadable.damaged_season(part.season)
  if checksum.saved_in(bytes) != part.checksum { fail damage }
  if @format is not :v1 {
    return visit(block.decode(bytes, @format.has_scoresheets) else fail damage)
  }

  for converted in v1_format.to_blocks(bytes) else fail damage {
    visit(block.decode(converted) else fail damage)
  }
}
