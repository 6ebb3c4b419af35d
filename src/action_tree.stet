// A block's actions, as a wavelet tree that's wide and shallow.
//
// The root is three bit vectors, which sort the events into eight branches. Each branch has up to
// three more, with a bit for each of its own events, which tell its actions apart. A rank in the
// root leads down to an event's bits in its branch, and a select leads back up. Common actions have
// short codes, so an event takes about 4.3 bits.
import ./action { Action }
import ./clock_bits { write_plane }
import ./possession_bits { Span, occupied }
import ./rows { Row, bits_from, deposit, extract, lanes, low_bits, row_of, running_sums }
import ./windows { Batch, Marks, SavedBits, Windows }

pub const root_depth = 3
const branch_count = 1 << root_depth

type Branch = Int where 0 <= it < branch_count

// Saved files depend on this order.
const branches: List<List<Action>> = [
  [:pass],
  [:dribble],
  [:inbound, :defensive_rebound],
  [:screen, :drive],
  [:missed_free_throw, :made_free_throw, :made_two, :made_three],
  [:missed_two, :missed_three, :foul, :corner_pass],
  [:steal, :offensive_rebound, :handoff, :entry_pass, :turnover, :cut, :roll, :isolation],
  [:lob, :pop, :switch, :post_up, :double_team, :pump_fake, :timeout],
]

// Returns how many bit vectors a branch has. The first two have none, as they have one action each.
inline fn depth_of(branch: Branch) -> Int { branch / 2 }

const first_deep_branch = 2

// This branch has every action that scores, and each one's position in it is its points.
const scoring_branch = 4

expect branches[scoring_branch].map(action => Int(action.points)) == [0, 1, 2, 3]
expect Action.all.all(action => action.points == 0 or branches[scoring_branch].has(action))

// An action's symbol is 8 times its branch, plus its leaf, which is its position in the branch.
const symbols: [u8; 32] = list_symbols()

fn list_symbols() -> [u8; 32] {
  var table = [u8(0); 32]
  for branch, actions in branches {
    for leaf, action in actions { table[Int(action)] = u8(8 * branch + leaf) }
  }

  table
}

// A bit for each symbol.
pub type ActionSet { bits: u64 }

pub fn ActionSet.of(actions: [Action]) -> ActionSet {
  var bits = u64(0)
  for action in actions { bits |= u64(1) << symbols[Int(action)] }
  ActionSet { bits }
}

inline fn ActionSet.leaves(self, branch: Branch) -> u8 { u8.wrap(@bits >> (8 * branch)) }

const unknown_actions = ActionSet { bits: ~ActionSet.of(Action.all).bits }

// Adds the root's bit vectors, with a word for each window, and then each branch's. `actions` has
// each one's position in `Action.all`.
pub simd fn write(edit bytes: List<u8>, actions: [u8], spans: [Span]) {
  var codes = List<u8>()
  codes.reserve(actions.size + 128)
  codes.extend(actions)
  codes.grow_to(actions.size.round_up(64) + 64, 0)
  for first in 0..codes.size by 64 {
    edit part = codes[first..][..64]
    var row = [u8(0); 64]
    for k in 0..64 { row[k] = symbols[part[k] & 31] }
    for k in 0..64 { part[k] = row[k] }
  }

  root_start = bytes.size
  for level in 0..root_depth { write_plane(edit bytes, codes, 3 + level, spans) }

  var leaves = List<u8>()
  for level in 0..root_depth { write_plane(edit leaves, codes, level, spans) }

  root = split_in_three(bytes[root_start..], 8 * spans.size)
  bytes.extend(branch_levels(root, split_in_three(leaves, 8 * spans.size)))
}

inline fn split_in_three(bytes: [u8], stride: Size) -> [SavedBits; 3] {
  [
    SavedBits { bytes: bytes[..stride] },
    SavedBits { bytes: bytes[stride..][..stride] },
    SavedBits { bytes: bytes[2 * stride..][..stride] },
  ]
}

// Returns each branch's bit vectors, given those of every event's branch and leaf.
simd fn branch_levels(root: [SavedBits; 3], leaves: [SavedBits; 3]) -> List<u8> {
  window_count = root[0].word_count()
  var bytes = List<u8>()
  var shares = List.filled(window_count, u64(0)), sizes = List.filled(window_count, u64(0))
  var words = List.filled(window_count + 1, u64(0))
  for branch in first_deep_branch..branch_count {
    for level in leaves[..depth_of(branch)] {
      for first in 0..window_count by lanes {
        (low, middle, high) = (root[0].row(first), root[1].row(first), root[2].row(first))
        members = row_of(k => with_code(low[k], middle[k], high[k], branch))
        packed = extract(level.row(first), members)
        edit own_shares = shares[first..][..lanes]
        edit own_sizes = sizes[first..][..lanes]
        for k in 0..lanes {
          (own_shares[k], own_sizes[k]) = (packed[k], u64(members[k].count_ones()))
        }
      }

      size = join_bits(shares, sizes, edit words)
      for word in words[..size / 64 + 1] { bytes.put_le64(word) }
    }
  }

  bytes
}

// Puts the low `sizes[n]` bits of each `shares[n]` end to end, and returns how many there are. It
// has no branches, since where the words end can't be foreseen.
inline fn join_bits(shares: [u64], sizes: [u64], edit words: [u64]) -> Size {
  require sizes.size == shares.size

  var size = u64(0), word = u64(0)
  for n in 0..shares.size {
    moved = shares[n].rotate_left(Int(size & 63))
    overflow = moved & low_bits(Int(size & 63))
    word |= moved ^ overflow
    words[Int(size / 64)] = word
    is_full = ((size & 63) +% sizes[n]) >> 6
    word = (word & (is_full -% 1)) | overflow
    size +%= sizes[n]
  }

  words[Int(size / 64)] = word
  Int(size)
}

// A branch's bit vectors, one after another. Each has `size / 64 + 1` words.
type BranchBits { size: Size, levels: SavedBits }

inline fn BranchBits.word_count(self) -> Size { @size / 64 + 1 }

// The ranks aren't saved. They're counted as the bits are read, so they can't disagree with them.
pub type ActionTree {
  starts: SavedBits,
  root: [SavedBits; root_depth],
  branches: List<BranchBits>,
  // The same bytes, and where each level starts in them. A missing level starts where the first
  // does.
  all_levels: [u8],
  level_starts: [[Size; 3]; branch_count],
  // For each row of windows, how many events of each branch come before the row.
  row_ranks: List<Row>,
  // For each window, how many come before it in its row, in a field for each deep branch.
  window_ranks: List<u64>,
}

const field_width = 10

inline fn field_shift(branch: Branch) -> Int { field_width * max(branch - first_deep_branch, 0) }

inline fn field(fields: u64, branch: Branch) -> u64 {
  (fields >> field_shift(branch)) & low_bits(field_width)
}

// `starts` has the windows' possession bits. Returns the tree and the bytes that follow it, or none
// unless each event has a known action, and no other slot has one.
pub simd fn ActionTree.of(bytes: [u8], starts: SavedBits) -> (ActionTree, [u8])? {
  stride = starts.bytes.size
  if bytes.size < root_depth * stride { return none }
  root = split_in_three(bytes, stride)

  var row_ranks = List.filled(starts.word_count() / lanes, rows.zeros)
  var window_ranks = List.filled(starts.word_count(), u64(0))
  var totals = rows.zeros, strays = rows.zeros
  shifts = row_of(branch => u64(field_shift(branch)))
  for index in 0..row_ranks.size {
    first = lanes * index
    (low, middle, high) = (root[0].row(first), root[1].row(first), root[2].row(first))
    own = starts.row(first)
    for k in 0..lanes {
      strays[k] |= (low[k] | middle[k] | high[k]) & ~occupied(own[k])
    }

    var counts = rows.zeros
    for branch in first_deep_branch..branch_count {
      for k in 0..lanes {
        count = with_code(low[k], middle[k], high[k], branch).count_ones()
        counts[k] |= u64(count) <<% field_shift(branch)
      }
    }

    sums = running_sums(counts)
    edit part = window_ranks[first..][..lanes]
    for k in 0..lanes { part[k] = sums[k] -% counts[k] }
    row_ranks[index] = totals
    for k in 0..lanes {
      totals[k] +%= (sums[lanes - 1] >> Int(shifts[k] & 63)) & low_bits(field_width)
    }
  }

  if not rows.is_zero(strays) { return none }

  all_levels = bytes[root_depth * stride..]
  var rest = all_levels, branch_bits = List<BranchBits>()
  var level_starts: [[Size; 3]; branch_count] = [[0; 3]; branch_count]
  for branch in 0..branch_count {
    size = if branch < first_deep_branch { 0 } else { Int(totals[branch]) }
    level_size = 8 * (size / 64 + 1)
    levels = try rest.slice(0, level_size * depth_of(branch))
    for level in 0..3 {
      skipped = if level < depth_of(branch) { level * level_size } else { 0 }
      level_starts[branch][level] = all_levels.size - rest.size + skipped
    }

    branch_bits.push(BranchBits { size, levels: SavedBits { bytes: levels } })
    rest = rest[levels.size..]
  }

  tree = ActionTree {
    starts,
    root,
    branches: branch_bits,
    all_levels,
    level_starts,
    row_ranks,
    window_ranks,
  }

  if tree.count(unknown_actions) == 0 { (tree, rest) } else { none }
}

// Returns a 1 wherever three words have the three bits of `code`.
inline fn with_code(low: u64, middle: u64, high: u64, code: Int) -> u64 {
  (low ^ flip_unless(code, 0)) & (middle ^ flip_unless(code, 1)) & (high ^ flip_unless(code, 2))
}

inline fn flip_unless(code: Int, bit: Int) -> u64 { u64((code >> bit) & 1) -% 1 }

// Returns a bit for each event of a deep branch, which is set if it's one of these leaves. Some
// words of zeros follow, so that a row can be read from any position.
inline fn ActionTree.at_leaves(self, branch: Branch, leaves: u8) -> List<u64> {
  bits = @branches[branch]
  (size, depth) = (bits.word_count(), depth_of(branch))
  var words = List.filled(size + lanes, u64(0))
  edit own = words[..size]
  for leaf in 0..1 << depth {
    if (leaves >> leaf) & 1 == 0 { continue }

    // A branch with fewer than three levels is tested by its last one again.
    (second, third) = (min(1, depth - 1), depth - 1)
    code = (leaf & 1) | (((leaf >> second) & 1) << 1) | (((leaf >> third) & 1) << 2)
    (low, middle, high) = (bits.level(0), bits.level(second), bits.level(third))
    for index in 0..size {
      own[index] |= with_code(low.word(index), middle.word(index), high.word(index), code)
    }
  }

  own[size - 1] &= low_bits(bits.size % 64)
  words
}

inline fn BranchBits.level(self, level: Int) -> SavedBits {
  stride = 8 * @word_count()
  SavedBits { bytes: @levels.bytes[level * stride..][..stride] }
}

// Returns how many events have one of these actions.
pub simd fn ActionTree.count(self, actions: ActionSet) -> Size {
  var count = u64(0)
  for branch in 0..branch_count {
    leaves = actions.leaves(branch) & u8.wrap(low_bits(1 << depth_of(branch)))
    if leaves == 0 { continue }
    if branch >= first_deep_branch {
      for word in @at_leaves(branch, leaves) { count +%= u64(word.count_ones()) }
    } else {
      for first in 0..@starts.word_count() by lanes {
        row = @in_shallow_branch(branch, Batch { first, picked: [] })
        for k in 0..lanes { count +%= u64(row[k].count_ones()) }
      }
    }
  }

  Int(count)
}

// Marks the events that have one of these actions, in just these windows.
pub simd fn ActionTree.locate(self, actions: ActionSet, windows: Windows) -> Marks {
  var marks = Marks.new(@starts.word_count())
  for branch in 0..branch_count {
    leaves = actions.leaves(branch)
    if leaves == 0 { continue }
    if branch < first_deep_branch {
      for index in 0..windows.batch_count() {
        batch = windows.batch(index)
        marks.add(batch, @in_shallow_branch(branch, batch))
      }
    } else {
      found = @at_leaves(branch, leaves)
      for index in 0..windows.batch_count() {
        batch = windows.batch(index)
        marks.add(batch, deposit(@share(branch, found, batch), @in_branch(branch, batch)))
      }
    }
  }

  marks
}

// Slots that have no event look like the first branch, and are left out.
inline fn ActionTree.in_shallow_branch(self, branch: Branch, batch: Batch) -> Row {
  (events, starts) = (@in_branch(branch, batch), @starts.load(batch))
  row_of(k => events[k] & occupied(starts[k]))
}

inline fn ActionTree.in_branch(self, branch: Branch, batch: Batch) -> Row {
  (low, middle, high) = (@root[0].load(batch), @root[1].load(batch), @root[2].load(batch))
  row_of(k => with_code(low[k], middle[k], high[k], branch))
}

// Returns how many events of a deep branch come before a window.
inline fn ActionTree.rank(self, branch: Branch, window: Size) -> u64 {
  @row_ranks[window / lanes][branch] +% field(@window_ranks[window], branch)
}

// Returns the points that the marked events scored, in just these windows.
pub simd fn ActionTree.points_of(self, marks: Marks, windows: Windows) -> Size {
  (ones, twos) = (@at_leaves(scoring_branch, 0b1010), @at_leaves(scoring_branch, 0b1100))
  var points = rows.zeros
  for index in 0..windows.batch_count() {
    batch = windows.batch(index)
    marked = extract(marks.load(batch), @in_branch(scoring_branch, batch))
    (low, high) = (@share(scoring_branch, ones, batch), @share(scoring_branch, twos, batch))
    for k in 0..lanes {
      points[k] +%= u64((marked[k] & low[k]).count_ones() + 2 * (marked[k] & high[k]).count_ones())
    }
  }

  Int(points.sum())
}

// `found` has a bit for each event of the branch. Returns each window's share, from its first on.
inline fn ActionTree.share(self, branch: Branch, found: [u64], batch: Batch) -> Row {
  var shares = rows.zeros
  if batch.is_whole_row() {
    before = @row_ranks[batch.first / lanes][branch]
    ranks = @window_ranks[batch.first..][..lanes]
    offsets = row_of(k => before % 64 +% field(ranks[k], branch))
    near = found[Int(before / 64)..][..lanes + 1]
    (words, next) = (row_of(k => near[k]), row_of(k => near[k + 1]))
    shares = row_of(k => {
      index = Int((offsets[k] >> 6) & 7)
      bits_from(words[index], next[index], offsets[k])
    })
  } else {
    picked = batch.picked[..lanes]
    shares = row_of(k => {
      rank = @rank(branch, picked[k])
      bits_from(found[Int(rank / 64)], found[Int(rank / 64) + 1], rank)
    })
  }

  shares
}

// The slot has to have an event. It reads three levels whatever the branch, since the branch can't
// be foreseen. `actions_by_symbol` ignores the bits that weren't the branch's own.
pub inline fn ActionTree.action_at(self, slot: Size) -> Action {
  (window, bit) = (slot / 64, slot % 64)
  (low, middle, high) = (@root[0].word(window), @root[1].word(window), @root[2].word(window))
  (first, second, third) = ((low >> bit) & 1, (middle >> bit) & 1, (high >> bit) & 1)
  branch = Int(first | (second << 1) | (third << 2))
  members = (low ^ (first -% 1)) & (middle ^ (second -% 1)) & (high ^ (third -% 1))
  rank = @rank(branch, window) +% u64((members & low_bits(bit)).count_ones())
  position = Int(rank & flip_unless(Int(branch < first_deep_branch), 0))

  var symbol = 8 * branch
  for level, start in @level_starts[branch] {
    symbol |= Int((@all_levels[start + position / 8] >> (position % 8)) & 1) << level
  }

  actions_by_symbol[symbol]
}

const actions_by_symbol: [Action; 64] = list_actions_by_symbol()

fn list_actions_by_symbol() -> [Action; 64] {
  var table = [Action.pass; 64]
  for branch, actions in branches {
    for bits in 0..8 { table[8 * branch + bits] = actions[bits % actions.size] }
  }

  table
}
