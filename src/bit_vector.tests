// Checks every rank and select against a walk along the plain bits.
fn expect_same_as_plain(bits: [Bool], guess: Size) {
  var ones = List<Size>()
  for position, bit in bits {
    if bit { ones.push(position) }
  }

  vector = BitVector.of_ones(bits.size, ones)

  var seen = [0, 0]
  for position, bit in bits {
    expect vector.get(position) == bit
    expect vector.rank(false, position) == seen[0] and vector.rank(true, position) == seen[1]
    for near in [0, position, guess % (bits.size + 1), bits.size] {
      expect vector.select(bit, seen[Int(bit)], near) == position
    }

    seen[Int(bit)] += 1
  }

  expect vector.count(false) == seen[0] and vector.count(true) == seen[1]
}

// Long runs leave whole blocks without the bit that's sought, which a select has to stride over.
test "rank and select match a plain list" (runs: List<(Bool, u8)>, guess: u16) {
  bits = runs.first_items(12).flat_map(((bit, length)) => List.filled(length, bit))
  expect_same_as_plain(bits, guess)
}

test "sizes at the edges of a word" {
  size = each(0, 1, 63, 64, 65, 127, 128, 129)
  period = each(1, 2, 64, 1000)
  expect_same_as_plain(List.filled_by(size, i => i % period == 0), 64)
  expect_same_as_plain(List.filled_by(size, i => i % period != 0), 64)
}

test "a select finds a bit that's far from the guess" {
  vector = BitVector.of_ones(1_000_000, [3, 999_998])
  expect vector.select(true, 1, 0) == 999_998
  expect vector.select(true, 0, 1_000_000) == 3
}

test "bits beyond the size are left out" {
  vector = BitVector.of_words(3, _ => u64.max_value())
  expect vector.count(true) == 3 and vector.blocks[0].bits == 0b111
}

test "each set bit of a word is found" (word: u64) {
  for bits in [word, ~word, word *% 0x9e37_79b9_7f4a_7c15] {
    var rank = 0
    for position in 0..64 {
      if (bits >> position) & 1 == 1 {
        expect select_in_word(bits, rank) == position
        rank += 1
      }
    }
  }
}
