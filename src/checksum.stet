// Each part of a file ends with the CRC-32C of its other bytes, as a little-endian number.
import crc

pub const size = 4

pub fn append(edit bytes: List<u8>) { bytes.put_le32(crc.crc32c(0, bytes)) }

// Returns the checksum that the bytes end with, whether or not it's right.
pub fn saved_in(bytes: [u8]) -> u32? { bytes.le32(bytes.size - size) }

// Returns the bytes before the checksum, or none unless it's right.
pub fn verify(bytes: [u8]) -> [u8]? {
  claim if result is some(checked) {
    checked.size == bytes.size - size
      and checked == bytes[..bytes.size - size]
      and crc.crc32c(0, bytes[..bytes.size - size]) == bytes.load_le32(bytes.size - size)
  }

  if bytes.size < size { return none }
  checked = bytes[..bytes.size - size]
  if crc.crc32c(0, checked) == bytes.load_le32(checked.size) { checked } else { none }
}

test "only bytes that end with their own checksum pass" (original: List<u8>) {
  var bytes = copy original
  append(edit bytes)
  expect verify(bytes) == original[..] and saved_in(bytes) == crc.crc32c(0, original)

  bytes[0] ^= 1
  expect verify(bytes) is none and verify(bytes[..size - 1]) is none
}
