fn plain_deposit(source: u64, mask: u64) -> u64 {
  var bits = u64(0), used = 0
  for position in 0..64 {
    if (mask >> position) & 1 == 1 {
      bits |= ((source >> used) & 1) << position
      used += 1
    }
  }

  bits
}

test "a deposit moves each bit to its place, and an extract moves it back" (
  source: Row,
  mask: Row,
) {
  mixed = row_of(k => (mask[k] +% u64(k)) *% 0x9e37_79b9_7f4a_7c15)
  bits = row_of(k => source[k] ^ mixed[lanes - 1 - k])
  for places in [mask, row_of(k => ~mask[k]), mixed, row_of(k => mixed[k] & (mixed[k] >> 7))] {
    expect deposit(bits, places) == row_of(k => plain_deposit(bits[k], places[k]))
    packed = extract(bits, places)
    for k in 0..lanes {
      expect plain_deposit(packed[k], places[k]) == bits[k] & places[k]
      expect packed[k].bit_width() <= places[k].count_ones()
    }
  }
}

expect running_sums([1, 2, 3, 4, 5, 6, 7, 8]) == [1, 3, 6, 10, 15, 21, 28, 36]
expect is_zero(zeros) and not is_zero([0, 0, 0, 0, 0, 0, 0, 4])
expect bits_from(0xab, 0xcd, 0) == 0xab and bits_from(0xab, 0xcd, 68) == 0xd000_0000_0000_000a
