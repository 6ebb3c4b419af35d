// Words of 64 bits, and rows of eight words, which a processor can work on as one vector.
part proofs/rows

import ./bit_counts { is_part, is_spread, ones_below }

pub const lanes = 8

pub type Lane = Int where 0 <= it < lanes
pub type Row = [u64; lanes]

pub const zeros: Row = [0; lanes]

pub inline fn row_of(word_at: fn(Lane) -> u64) -> Row {
  var row = zeros
  for k in 0..lanes { row[k] = word_at(k) }
  row
}

pub inline fn is_zero(row: Row) -> Bool {
  claim result == every k in 0..lanes { row[k] == 0 }

  var bits = u64(0)
  for k in 0..lanes { bits |= row[k] }
  bits == 0
}

// The sum of a row's lanes, written out for the prover.
pub spec fn total(row: Row) -> Int {
  claim result == row.sum()

  row[0] + row[1] + row[2] + row[3] + row[4] + row[5] + row[6] + row[7]
}

// Adds lane to lane, with no test for overflow.
pub inline fn add(row: Row, other: Row) -> Row {
  proved require every k in 0..lanes { row[k] + other[k] <= u64.max_value() }
  claim every k in 0..lanes { result[k] == row[k] + other[k] }
  claim total(result) == total(row) + total(other)

  row_of(k => row[k] +% other[k])
}

// Each lane gets the sum of itself and the lanes before it.
pub inline fn running_sums(row: Row) -> Row {
  claim every k in 0..lanes {
    result[k] == (if k == 0 { 0 } else { result[k - 1] }) +% row[k]
  }

  twos = row_of(k => row[k] +% if k >= 1 { row[k - 1] } else { 0 })
  fours = row_of(k => twos[k] +% if k >= 2 { twos[k - 2] } else { 0 })
  row_of(k => fours[k] +% if k >= 4 { fours[k - 4] } else { 0 })
}

pub inline fn low_bits(count: Int) -> u64 {
  require 0 <= count < 64

  (u64(1) << count) - 1
}

// Returns the bits of a word from `offset % 64` on, followed by those of the next word.
pub inline fn bits_from(word: u64, next: u64, offset: u64) -> u64 {
  claim every bit in 0..64 {
    at = Int(offset % 64) + bit
    has_bit(result, bit) == if at < 64 { has_bit(word, at) } else { has_bit(next, at - 64) }
  }

  (word >> Int(offset & 63)) | ((next <<% 1) <<% Int(~offset & 63))
}

// A row, cut into 32-bit lanes and into 16-bit lanes. That takes no instructions.
type Halves = [u32; 2 * lanes]
type Quarters = [u16; 4 * lanes]

inline fn halves_of(row: Row) -> Halves {
  claim every k in 0..lanes {
    result[2 * k] == low_32(row[k]) and result[2 * k + 1] == high_32(row[k])
  }

  var halves = [u32(0); 2 * lanes]
  for k in 0..2 * lanes { halves[k] = u32.wrap(row[k / 2] >> (k % 2 * 32)) }
  halves
}

inline fn quarters_of(halves: Halves) -> Quarters {
  claim every k in 0..2 * lanes {
    result[2 * k] == low_16(halves[k]) and result[2 * k + 1] == high_16(halves[k])
  }

  var quarters = [u16(0); 4 * lanes]
  for k in 0..4 * lanes { quarters[k] = u16.wrap(halves[k / 2] >> (k % 2 * 16)) }
  quarters
}

inline fn join_quarters(quarters: Quarters) -> Halves {
  claim every k in 0..2 * lanes {
    result[k] == u32(quarters[2 * k]) | (u32(quarters[2 * k + 1]) << 16)
  }

  var halves = [u32(0); 2 * lanes]
  for k in 0..2 * lanes {
    halves[k] = u32(quarters[2 * k]) | (u32(quarters[2 * k + 1]) << 16)
  }

  halves
}

inline fn join_halves(halves: Halves) -> Row {
  row_of(k => u64(halves[2 * k]) | (u64(halves[2 * k + 1]) << 32))
}

// In each lane, moves bit n of `source` to the nth set bit of `mask`. That's 64 selects at once.
//
// The upper half of a word starts at the first bit that its lower half doesn't use. That splits
// each word into pieces that no longer depend on each other, until they're four bits long.
pub inline fn deposit(source: Row, mask: Row) -> Row {
  claim every k in 0..lanes { is_spread(result[k], source[k], mask[k], 64) }

  var halves = halves_of(row_of(k => {
    used = (mask[k] & 0xffff_ffff).count_ones()
    (source[k] & 0xffff_ffff) | ((source[k] >> used) <<% 32)
  }))

  spec unsplit = halves
  half_masks = halves_of(mask)
  for k in 0..2 * lanes {
    used = (half_masks[k] & 0xffff).count_ones()
    halves[k] = (halves[k] & 0xffff) | ((halves[k] >> (used & 31)) <<% 16)
  }

  var quarters = quarters_of(halves)
  quarter_masks = quarters_of(half_masks)
  for k in 0..4 * lanes { quarters[k] = deposit_16(quarters[k], quarter_masks[k]) }

  joined = join_quarters(quarters)
  prove every k in 0..2 * lanes { joined[k] == deposited_32(unsplit[k], half_masks[k]) } by {
    unfold deposited_32(unsplit[k], half_masks[k])
  }

  words = join_halves(joined)
  prove every k in 0..lanes { words[k] == deposited_64(source[k], mask[k]) } by {
    unfold deposited_64(source[k], mask[k])
  }

  prove every k in 0..lanes { is_spread(words[k], source[k], mask[k], 64) } by {
    deposits_64(source[k], mask[k])
  }

  words
}

inline fn deposit_16(source: u16, mask: u16) -> u16 {
  var bits = source & 0xf
  bits |= ((source >> used_by(mask & 0x000f)) <<% 4) & 0x00f0
  bits |= ((source >> used_by(mask & 0x00ff)) <<% 8) & 0x0f00
  bits |= (source >> used_by(mask & 0x0fff)) <<% 12

  // In each group of four, a gap in the mask pushes the bits above it up by one.
  bits = blend(bits <<% 1, bits, (~mask & 0x1111) *% 0b1110)
  bits = blend(bits <<% 1, bits, (~mask & 0x2222) *% 0b110)
  blend(bits <<% 1, bits, (~mask & 0x4444) <<% 1) & mask
}

// Undoes a deposit: in each lane, bit n of the result is that of `source` at the nth set bit of
// `mask`.
pub inline fn extract(source: Row, mask: Row) -> Row {
  claim every k in 0..lanes { is_spread(source[k] & mask[k], result[k], mask[k], 64) }
  claim every k in 0..lanes {
    every bit in ones_below(mask[k], 64)..64 { not has_bit(result[k], bit) }
  }

  half_masks = halves_of(mask)
  quarter_masks = quarters_of(half_masks)
  sources = halves_of(source)
  var quarters = quarters_of(sources)
  for k in 0..4 * lanes { quarters[k] = extract_16(quarters[k], quarter_masks[k]) }

  var halves = join_quarters(quarters)
  for k in 0..2 * lanes {
    used = (half_masks[k] & 0xffff).count_ones()
    halves[k] = (halves[k] & 0xffff) | ((halves[k] >> 16) <<% (used & 31))
  }

  prove every k in 0..2 * lanes { halves[k] == extracted_32(sources[k], half_masks[k]) }

  words = join_halves(halves)

  packed = row_of(
    k => (words[k] & 0xffff_ffff) | ((words[k] >> 32) <<% (mask[k] & 0xffff_ffff).count_ones())
  )

  prove every k in 0..lanes { packed[k] == extracted_64(source[k], mask[k]) } by {
    unfold extracted_64(source[k], mask[k])

    // Each half is extracted by itself.
    prove halves[2 * k] == extracted_32(low_32(source[k]), low_32(mask[k]))
    prove halves[2 * k + 1] == extracted_32(high_32(source[k]), high_32(mask[k]))
    prove words[k] & 0xffff_ffff == u64(halves[2 * k]) and words[k] >> 32 == u64(halves[2 * k + 1])
  }

  prove every k in 0..lanes { is_extract(packed[k], source[k], mask[k], 64) } by {
    extracts_64(source[k], mask[k])
  }

  packed
}

inline fn extract_16(source: u16, mask: u16) -> u16 {
  // In each group of four, a gap in the mask pulls the bits above it down by one.
  var bits = source & mask
  bits = blend((bits >> 1) & 0x7777, bits, (~mask & 0x4444) *% 0b11)
  bits = blend((bits >> 1) & 0x7777, bits, (~mask & 0x2222) *% 0b111)
  bits = blend((bits >> 1) & 0x7777, bits, (~mask & 0x1111) *% 0b1111)

  var packed = bits & 0xf
  packed |= ((bits >> 4) & 0xf) <<% used_by(mask & 0x000f)
  packed |= ((bits >> 8) & 0xf) <<% used_by(mask & 0x00ff)
  packed | ((bits >> 12) <<% used_by(mask & 0x0fff))
}

// The mask has fewer than 16 bits set.
inline fn used_by(mask: u16) -> Int { mask.count_ones() & 15 }

inline fn blend(inside: u16, outside: u16, places: u16) -> u16 {
  (inside & places) | (outside & ~places)
}
