import random

fn expect_same_as_scan(tree: WaveletTree, symbols: [Symbol], symbol: Symbol, a: Size, b: Size) {
  (start, end) = (min(a, b), max(a, b))
  part = symbols[start..end]
  expect tree.count(symbol, start, end) == part.count(found => found == symbol)
  expect tree.first(symbol, start, end) == part.find(symbol).map(at => start + at)
  expect tree.last(symbol, start, end)
    == part.find_last_where(found => found == symbol).map(at => start + at)
}

test "the levels, worked by hand" {
  tree = WaveletTree.of_symbols([0b11000, 0b01000, 0b10000, 0b00001])
  rows = tree.levels.map(bits => List.filled_by(4, i => "{Int(bits.get(i))}").join(""))
  expect rows == ["1010", "1010", "0000", "0000", "1000"]
}

test "a tree matches a scan of its symbols" (symbols: List<Symbol>, a: u16, b: u16) {
  tree = WaveletTree.of_symbols(symbols)
  expect List.filled_by(tree.size, position => tree.get(position)) == symbols
  for symbol in 0..symbol_count {
    expect_same_as_scan(tree, symbols, u8(symbol), a % (tree.size + 1), b % (tree.size + 1))
    expect_same_as_scan(tree, symbols, u8(symbol), 0, tree.size)
  }
}

// The symbols are skewed, so that some are many words apart at every level.
test "long leaps match a scan" {
  var rng = random.new(each(1, 2, 3))
  symbols: List<Symbol> = List.filled_by(5000, _ => u8(rng.below(1 + rng.below(symbol_count))))
  tree = WaveletTree.of_symbols(symbols)
  for _ in 0..300 {
    expect_same_as_scan(
      tree,
      symbols,
      u8(rng.below(symbol_count)),
      rng.below(5001),
      rng.below(5001),
    )
  }
}

test "every range of a row that fills its words exactly" {
  symbols: List<Symbol> = List.filled_by(64, i => if i % 9 == 0 { 31 } else { 0 })
  tree = WaveletTree.of_symbols(symbols)
  symbol: Symbol = each(0, 7, 31)
  for end in 0..=64 {
    for start in 0..=end { expect_same_as_scan(tree, symbols, symbol, start, end) }
  }
}
