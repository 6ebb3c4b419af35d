// The random numbers of several seasons, side by side. Each lane gives just the numbers that
// `random.stream` and `Rng.below` do, which are from xoshiro256**, seeded by SplitMix64.
import ./rows { Row, lanes, row_of }

pub const width = 32

pub type Lanes<T> = [T; width]

pub type Dice { rows: [State; width / lanes] }

type State { a: Row, b: Row, c: Row, d: Row }

// Lane k gets the seed's stream number `first_stream + k`.
pub fn Dice.new(seed: Int, first_stream: Int) -> Dice {
  var states = [State.new(seed, first_stream); width / lanes]
  for row in 1..width / lanes { states[row] = State.new(seed, first_stream + lanes * row) }
  Dice { rows: states }
}

fn State.new(seed: Int, first_stream: Int) -> State {
  State {
    a: seed_words(seed, first_stream, 1),
    b: seed_words(seed, first_stream, 2),
    c: seed_words(seed, first_stream, 3),
    d: seed_words(seed, first_stream, 4),
  }
}

fn seed_words(seed: Int, first_stream: Int, word: u64) -> Row {
  row_of(k => {
    count = 4 *% (u64.wrap(first_stream) +% u64(k)) +% word
    var bits = u64.wrap(seed) +% count *% 0x9e37_79b9_7f4a_7c15
    bits = (bits ^ (bits >> 30)) *% 0xbf58_476d_1ce4_e5b9
    bits = (bits ^ (bits >> 27)) *% 0x94d0_49bb_1331_11eb
    bits ^ (bits >> 31)
  })
}

// Returns a number below each lane's count. A lane whose count is 0 makes no draw, and gets 0.
// The counts after the first `row_count` rows of eight have to be 0.
//
// A number is the high 64 bits of a draw times the count. If the low 64 bits are tiny, the draw may
// be unfair, and that's left to the code for one lane.
pub inline fn Dice.below(
  edit self,
  counts: Lanes<u8>,
  row_count: Int = width / lanes,
) -> Lanes<u8> {
  var numbers = [u8(0); width], least = [u64.max_value(); lanes]
  for row in 0..row_count {
    own = row_of(k => u64(counts[lanes * row + k]))
    products = row_of(k => high_product(scramble(@rows[row].b[k]), own[k]))
    for k in 0..lanes { numbers[lanes * row + k] = u8.wrap(products[k] >> 32) }
    for k in 0..lanes {
      least[k] = min(least[k], (products[k] <<% 32) | (own[k] -% 1))
    }
  }

  var fewest = u64.max_value()
  for k in 0..lanes { fewest = min(fewest, least[k]) }
  if fewest < 256 { numbers = @skip_unfair_draws(counts) }

  for row in 0..row_count {
    @rows[row] = @rows[row].advanced(row_of(k => u64(counts[lanes * row + k])))
  }

  numbers
}

// Brings each lane to a draw that's fair, and returns the numbers that those give.
fn Dice.skip_unfair_draws(edit self, counts: Lanes<u8>) -> Lanes<u8> {
  var numbers = [u8(0); width]
  for lane, count in counts {
    if count == 0 { continue }
    edit state = @rows[lane / lanes]
    while scramble(state.b[lane % lanes]) *% count < (0 -% u64(count)) % count {
      state = state.advanced(row_of(k => u64(Int(k == lane % lanes))))
    }

    numbers[lane] = u8(scramble(state.b[lane % lanes]).mul_high(count))
  }

  numbers
}

inline fn scramble(word: u64) -> u64 {
  rotated = ((word <<% 2) +% word).rotate_left(7)
  (rotated <<% 3) +% rotated
}

// Returns the product of a draw and a count that fits a byte, less its lowest 32 bits.
inline fn high_product(draw: u64, count: u64) -> u64 {
  (draw >> 32) * (count & 0xff) + (((draw & 0xffff_ffff) * (count & 0xff)) >> 32)
}

// Advances the lanes whose count isn't 0.
inline fn State.advanced(self, counts: Row) -> State {
  State {
    a: row_of(k => if counts[k] != 0 { @a[k] ^ @b[k] ^ @d[k] } else { @a[k] }),
    b: row_of(k => if counts[k] != 0 { @a[k] ^ @b[k] ^ @c[k] } else { @b[k] }),
    c: row_of(k => if counts[k] != 0 { @a[k] ^ @c[k] ^ (@b[k] <<% 17) } else { @c[k] }),
    d: row_of(k => if counts[k] != 0 { (@b[k] ^ @d[k]).rotate_left(45) } else { @d[k] }),
  }
}
