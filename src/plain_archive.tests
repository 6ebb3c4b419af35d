// Writes whole files in each format, for tests to read.
import crc
import ./plain_v1_format
import ./samples { Event }

// Returns a file whose seasons have these blocks, in format 2, 3 or 4.
pub fn file_of(seasons: [List<List<u8>>], version: Int = 3) -> List<u8> {
  header = concat(["plays v{version}", u64(seasons.size).le_bytes(), [0; 48]])
  var body = List<u8>(), entries = List<u8>()
  for index, blocks in seasons {
    for bytes in blocks {
      body.extend(bytes)
      entries.put_le64(u64(index + 1))
      entries.put_le64(u64(bytes.size))
      if version >= 3 { entries.extend(bytes.last_items(4)) }
    }
  }

  entries.put_le64(u64(seasons.sum(blocks => blocks.size)))
  concat([header, body, entries, crc.crc32c(0, header + entries).le_bytes()])
}

pub fn v1_file_of(seasons: [List<List<Event>>]) -> List<u8> {
  var file = concat(["plays v1", u64(seasons.size).le_bytes()])
  for possessions in seasons {
    bytes = plain_v1_format.encode(possessions)
    file.put_le64(u64(bytes.size))
    file.extend(bytes)
  }

  file
}
