import random

test "each lane is one of the library's streams" (seed: Int, stream: u32, counts: List<Lanes<u8>>) {
  var dice = Dice.new(seed, stream)
  var plain = List.filled_by(width, k => random.stream(seed, stream + k))
  for own in counts.first_items(8) {
    for k, number in dice.below(own) {
      expect number == if own[k] == 0 { 0 } else { plain[k].below(own[k]) }
    }
  }
}

// When the second word of the state is 0, so is the draw. That's only fair for a power of two.
test "an unfair draw is made again, in just its own lane" {
  var dice = Dice.new(1, 1)
  (dice.rows[1].b[2], dice.rows[1].b[3]) = (0, 0)
  var expected = copy dice, counts = [u8(0); width]
  counts[10] = 16
  _ = expected.below(counts)

  counts = [100; width]
  (counts[1], counts[11]) = (0, 16)
  numbers = dice.below(counts)
  expect numbers == expected.below(counts) and dice == expected
  expect numbers[10] != 0 and numbers[11] == 0
}
