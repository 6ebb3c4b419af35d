// Why a deposit or an extract can be made in pieces.
part of rows

spec fn low_16(half: u32) -> u16 { u16.wrap(half) }

spec fn high_16(half: u32) -> u16 { u16.wrap(half >> 16) }

spec fn low_32(word: u64) -> u32 { u32.wrap(word) }

spec fn high_32(word: u64) -> u32 { u32.wrap(word >> 32) }

// `low` and `high` are the lowest `size` bits of `word`, and as many from `start` on.
spec fn is_cut(word: u64, low: u64, high: u64, start: Int, size: Int) -> Bool {
  is_part(low, word, 0, size) and is_part(high, word, start, size)
}

proof fn spreads_join(
  size: Int,
  spread: (u64, u64, u64),
  packed: (u64, u64, u64),
  mask: (u64, u64, u64),
) {
  require size >= 0
  require is_cut(spread.0, spread.1, spread.2, size, size),
    is_cut(mask.0, mask.1, mask.2, size, size)
  require is_part(packed.1, packed.0, 0, ones_below(mask.1, size))
  require is_part(packed.2, packed.0, ones_below(mask.1, size), size)
  require is_spread(spread.1, packed.1, mask.1, size), is_spread(spread.2, packed.2, mask.2, size)
  claim is_spread(spread.0, packed.0, mask.0, 2 * size)

  prove every bit in 0..2 * size {
    has_bit(spread.0, bit) == (has_bit(mask.0, bit) and has_bit(packed.0, ones_below(mask.0, bit)))
  } by {
    if bit < size {
      bit_counts.ones_of_part(mask.1, mask.0, 0, bit)
      bit_counts.ones_grow(mask.1, bit + 1, size)
    } else {
      bit_counts.ones_of_part(mask.2, mask.0, size, bit - size)
    }
  }
}

proof fn spread_by_counts(spread: u64, packed: u64, mask: u64) {
  require every bit in 0..16 {
    has_bit(spread, bit)
      == (has_bit(mask, bit) and has_bit(packed, bit_counts.masked_count(mask, bit)))
  }

  claim is_spread(spread, packed, mask, 16)

  prove every bit in 0..16 { bit_counts.masked_count(mask, bit) == ones_below(mask, bit) } by {
    bit_counts.counts_below(mask, bit)
  }
}

proof fn deposits_16(source: u16, mask: u16) {
  claim is_spread(deposit_16(source, mask), source, mask, 16)

  spec spread = deposit_16(source, mask)
  prove every bit in 0..16 {
    has_bit(spread, bit)
      == (has_bit(mask, bit) and has_bit(source, bit_counts.masked_count(mask, bit)))
  } by bits

  spread_by_counts(spread, source, mask)
}

// One lane of each round of `deposit`.
spec fn split_32(source: u32, mask: u32) -> u32 {
  (source & 0xffff) | ((source >> ((mask & 0xffff).count_ones() & 31)) <<% 16)
}

spec fn split_64(source: u64, mask: u64) -> u64 {
  (source & 0xffff_ffff) | ((source >> (mask & 0xffff_ffff).count_ones()) <<% 32)
}

spec fn deposited_32(source: u32, mask: u32) -> u32 {
  opaque
  split = split_32(source, mask)
  u32(deposit_16(low_16(split), low_16(mask)))
    | (u32(deposit_16(high_16(split), high_16(mask))) << 16)
}

spec fn deposited_64(source: u64, mask: u64) -> u64 {
  opaque
  split = split_64(source, mask)
  u64(deposited_32(low_32(split), low_32(mask)))
    | (u64(deposited_32(high_32(split), high_32(mask))) << 32)
}

proof fn cuts_32(whole: u32, low: u16, high: u16) {
  require whole == u32(low) | (u32(high) << 16)
  claim is_cut(whole, low, high, 16, 16)
}

proof fn cuts_mask_32(mask: u32) {
  claim is_cut(mask, low_16(mask), high_16(mask), 16, 16)
  claim (mask & 0xffff).count_ones() & 31 == ones_below(low_16(mask), 16)
}

proof fn cuts_mask_64(mask: u64) {
  claim is_cut(mask, low_32(mask), high_32(mask), 32, 32)
  claim (mask & 0xffff_ffff).count_ones() == ones_below(low_32(mask), 32)
}

proof fn splits_32(source: u32, used: Int) {
  require 0 <= used <= 16

  spec split = (source & 0xffff) | ((source >> used) <<% 16)
  claim is_cut(source, low_16(split), high_16(split), used, 16)
}

proof fn deposits_32(source: u32, mask: u32) {
  claim is_spread(deposited_32(source, mask), source, mask, 32)

  spec split = split_32(source, mask)
  spec low = deposit_16(low_16(split), low_16(mask))
  spec high = deposit_16(high_16(split), high_16(mask))
  deposits_16(low_16(split), low_16(mask))
  cuts_32(deposited_32(source, mask), low, high)
  cuts_mask_32(mask)
  splits_32(source, ones_below(low_16(mask), 16))
  spreads_join(
    16,
    (deposited_32(source, mask), low, high),
    (source, low_16(split), high_16(split)),
    (mask, low_16(mask), high_16(mask)),
  )
}

proof fn deposits_64(source: u64, mask: u64) {
  claim is_spread(deposited_64(source, mask), source, mask, 64)

  spec split = split_64(source, mask)
  spec low = deposited_32(low_32(split), low_32(mask))
  spec high = deposited_32(high_32(split), high_32(mask))
  deposits_32(low_32(split), low_32(mask))
  cuts_mask_64(mask)
  spreads_join(
    32,
    (deposited_64(source, mask), low, high),
    (source, low_32(split), high_32(split)),
    (mask, low_32(mask), high_32(mask)),
  )
}

// `packed` has the bits of `source` that are in `mask`, and nothing above them.
spec fn is_extract(packed: u64, source: u64, mask: u64, size: Int) -> Bool {
  is_spread(source & mask, packed, mask, size)
    and every bit in ones_below(mask, size)..64 { not has_bit(packed, bit) }
}

proof fn extracts_16(source: u16, mask: u16) {
  claim is_extract(extract_16(source, mask), source, mask, 16)

  spec packed = extract_16(source, mask)
  prove every bit in 0..16 {
    has_bit(u64(source) & u64(mask), bit)
      == (has_bit(mask, bit) and has_bit(packed, bit_counts.masked_count(mask, bit)))
  } by bits

  prove every bit in 0..64 {
    if bit >= bit_counts.masked_count(mask, 16) { not has_bit(packed, bit) }
  } by bits

  bit_counts.counts_below(mask, 16)
}

// One lane of each round of `extract`.
spec fn extracted_32(source: u32, mask: u32) -> u32 {
  opaque
  u32(extract_16(low_16(source), low_16(mask)))
    | (u32(extract_16(high_16(source), high_16(mask))) <<% ((mask & 0xffff).count_ones() & 31))
}

spec fn extracted_64(source: u64, mask: u64) -> u64 {
  opaque
  u64(extracted_32(low_32(source), low_32(mask)))
    | (u64(extracted_32(high_32(source), high_32(mask))) <<% (mask & 0xffff_ffff).count_ones())
}

proof fn extracts_join(
  size: Int,
  packed: (u64, u64, u64),
  source: (u64, u64, u64),
  mask: (u64, u64, u64),
) {
  spec used = ones_below(mask.1, size)

  require 0 <= size <= 32
  require is_cut(source.0, source.1, source.2, size, size),
    is_cut(mask.0, mask.1, mask.2, size, size)
  require is_extract(packed.1, source.1, mask.1, size), is_extract(packed.2, source.2, mask.2, size)
  require packed.0 == packed.1 | (packed.2 <<% used)

  claim is_extract(packed.0, source.0, mask.0, 2 * size)

  bit_counts.ones_of_part(mask.1, mask.0, 0, size)
  spreads_join(size, (source.0 & mask.0, source.1 & mask.1, source.2 & mask.2), packed, mask)
}

proof fn extracts_32(source: u32, mask: u32) {
  claim is_extract(extracted_32(source, mask), source, mask, 32)

  spec low = extract_16(low_16(source), low_16(mask))
  spec high = extract_16(high_16(source), high_16(mask))
  extracts_16(low_16(source), low_16(mask))
  extracts_16(high_16(source), high_16(mask))
  cuts_mask_32(mask)
  cuts_mask_32(source)
  extracts_join(
    16,
    (extracted_32(source, mask), low, high),
    (source, low_16(source), high_16(source)),
    (mask, low_16(mask), high_16(mask)),
  )
}

proof fn extracts_64(source: u64, mask: u64) {
  claim is_extract(extracted_64(source, mask), source, mask, 64)

  spec low = extracted_32(low_32(source), low_32(mask))
  spec high = extracted_32(high_32(source), high_32(mask))
  extracts_32(low_32(source), low_32(mask))
  cuts_mask_64(mask)
  extracts_join(
    32,
    (extracted_64(source, mask), low, high),
    (source, low_32(source), high_32(source)),
    (mask, low_32(mask), high_32(mask)),
  )
}
