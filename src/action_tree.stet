// A block's actions, as a wavelet tree that's wide and shallow.
//
// The root is three bit vectors, which sort the events into eight branches. Each branch has up to
// three more, with a bit for each of its own events, which tell its actions apart. A rank in the
// root leads down to an event's bits in its branch, and a select leads back up. Common actions have
// short codes, so an event takes about 4.3 bits.
part proofs/leaves, proofs/ranks, proofs/tree_counts

import ./action { Action }
import ./bit_counts { is_spread, ones_below }
import ./clock_bits { write_plane }
import ./possession_bits { Span, has_event, occupied }
import ./rows { Row, bits_from, deposit, extract, lanes, low_bits, row_of, running_sums }
import ./sums
import ./windows { Batch, Marks, SavedBits, Windows, batch_adds_up, ranks_stay, visits_add_up }

pub const root_depth = 3
const branch_count = 1 << root_depth

type Branch = Int where 0 <= it < branch_count

// Saved files depend on this order.
const branches: List<List<Action>> = [
  [:pass],
  [:dribble],
  [:inbound, :defensive_rebound],
  [:screen, :drive],
  [:missed_free_throw, :made_free_throw, :made_two, :made_three],
  [:missed_two, :missed_three, :foul, :corner_pass],
  [:steal, :offensive_rebound, :handoff, :entry_pass, :turnover, :cut, :roll, :isolation],
  [:lob, :pop, :switch, :post_up, :double_team, :pump_fake, :timeout],
]

// Returns how many bit vectors a branch has. The first two have none, as they have one action each.
inline fn depth_of(branch: Branch) -> Int { branch / 2 }

const first_deep_branch = 2

// This branch has every action that scores, and each one's position in it is its points.
const scoring_branch = 4

expect branches[scoring_branch].map(action => Int(action.points)) == [0, 1, 2, 3]
expect Action.all.all(action => action.points == 0 or branches[scoring_branch].has(action))

// An action's symbol is 8 times its branch, plus its leaf, which is its position in the branch.
const symbols: [u8; 32] = list_symbols()

fn list_symbols() -> [u8; 32] {
  var table = [u8(0); 32]
  for branch, actions in branches {
    for leaf, action in actions { table[Int(action)] = u8(8 * branch + leaf) }
  }

  table
}

// A bit for each symbol.
pub type ActionSet { bits: u64 }
  claim @bits & ~known_symbols == 0

const known_symbols: u64 = Action.all.sum(action => u64(1) << symbols[Int(action)])

pub spec fn ActionSet.has(self, action: Action) -> Bool { has_bit(@bits, symbols[Int(action)]) }

pub inline fn ActionSet.contains(self, action: Action) -> Bool {
  claim result == @has(action)

  (@bits >> symbols[Int(action)]) & 1 != 0
}

pub fn ActionSet.of(actions: [Action]) -> ActionSet {
  claim every action: Action { result.has(action) == actions.has(action) }

  var bits = u64(0)
  for index, action in actions {
    invariant every other: Action {
      has_bit(bits, symbols[Int(other)]) == actions[..index].has(other)
    }

    bits |= u64(1) << symbols[Int(action)]
  }

  ActionSet { bits }
}

// Returns a bit for each of a branch's leaves, given one for each symbol.
inline fn leaves_of(bits: u64, branch: Branch) -> u8 {
  claim every leaf in 0..8 {
    has_bit(result, leaf) == (leaf < 1 << depth_of(branch) and has_bit(bits, 8 * branch + leaf))
  }

  u8.wrap((bits >> (8 * branch)) & low_bits(1 << depth_of(branch)))
}

// Adds the root's bit vectors, with a word for each window, and then each branch's. `actions` has
// each one's position in `Action.all`.
pub simd fn write(edit bytes: List<u8>, actions: [u8], spans: [Span]) {
  var codes = List<u8>()
  codes.reserve(actions.size + 128)
  codes.extend(actions)
  codes.grow_to(actions.size.round_up(64) + 64, 0)
  for first in 0..codes.size by 64 {
    edit part = codes[first..][..64]
    var row = [u8(0); 64]
    for k in 0..64 { row[k] = symbols[part[k] & 31] }
    for k in 0..64 { part[k] = row[k] }
  }

  root_start = bytes.size
  for level in 0..root_depth { write_plane(edit bytes, codes, 3 + level, spans) }

  var leaves = List<u8>()
  for level in 0..root_depth { write_plane(edit leaves, codes, level, spans) }

  root = split_in_three(bytes[root_start..], 8 * spans.size)
  bytes.extend(branch_levels(root, split_in_three(leaves, 8 * spans.size)))
}

inline fn split_in_three(bytes: [u8], stride: Size) -> [SavedBits; 3] {
  [
    SavedBits { bytes: bytes[..stride] },
    SavedBits { bytes: bytes[stride..][..stride] },
    SavedBits { bytes: bytes[2 * stride..][..stride] },
  ]
}

// Returns each branch's bit vectors, given those of every event's branch and leaf.
simd fn branch_levels(root: [SavedBits; 3], leaves: [SavedBits; 3]) -> List<u8> {
  window_count = root[0].word_count()
  var bytes = List<u8>()
  var shares = List.filled(window_count, u64(0)), sizes = List.filled(window_count, u64(0))
  var words = List.filled(window_count + 1, u64(0))
  for branch in first_deep_branch..branch_count {
    for level in leaves[..depth_of(branch)] {
      for first in 0..window_count by lanes {
        (low, middle, high) = (root[0].row(first), root[1].row(first), root[2].row(first))
        members = row_of(k => with_code(low[k], middle[k], high[k], branch))
        packed = extract(level.row(first), members)
        edit own_shares = shares[first..][..lanes]
        edit own_sizes = sizes[first..][..lanes]
        for k in 0..lanes {
          (own_shares[k], own_sizes[k]) = (packed[k], u64(members[k].count_ones()))
        }
      }

      size = join_bits(shares, sizes, edit words)
      for word in words[..size / 64 + 1] { bytes.put_le64(word) }
    }
  }

  bytes
}

// Puts the low `sizes[n]` bits of each `shares[n]` end to end, and returns how many there are. It
// has no branches, since where the words end can't be foreseen.
inline fn join_bits(shares: [u64], sizes: [u64], edit words: [u64]) -> Size {
  require sizes.size == shares.size

  var size = u64(0), word = u64(0)
  for n in 0..shares.size {
    moved = shares[n].rotate_left(Int(size & 63))
    overflow = moved & low_bits(Int(size & 63))
    word |= moved ^ overflow
    words[Int(size / 64)] = word
    is_full = ((size & 63) +% sizes[n]) >> 6
    word = (word & (is_full -% 1)) | overflow
    size +%= sizes[n]
  }

  words[Int(size / 64)] = word
  Int(size)
}

type Root = [SavedBits; root_depth]

spec fn branch_at(root: Root, slot: Int) -> Int {
  Int(root[0].has(slot)) + 2 * Int(root[1].has(slot)) + 4 * Int(root[2].has(slot))
}

// How many of a branch's events come before a slot.
spec fn rank_at(root: Root, branch: Int, slot: Int) -> Int {
  decreases slot
  claim 0 <= result <= max(slot, 0)

  if slot <= 0 {
    0
  } else {
    rank_at(root, branch, slot - 1) + Int(branch_at(root, slot - 1) == branch)
  }
}

// Returns how many words each bit vector has, in a branch with this many events.
inline fn level_words(size: Size) -> Size { size / 64 + 1 }

// The ranks aren't saved. They're counted as the bits are read, so they can't disagree with them.
pub type ActionTree {
  pub readonly starts: SavedBits,
  root: Root,
  // How many events each deep branch has.
  sizes: Row,
  // The branches' bit vectors, and where each starts. A missing level starts where the first does.
  levels: [u8],
  level_starts: [[Size; 3]; branch_count],
  // For each row of windows, how many events of each branch come before the row.
  row_ranks: List<Row>,
  // For each window, how many come before it in its row, in a field for each deep branch.
  window_ranks: List<u64>,
}
  claim @starts.bytes.size == 8 * @window_ranks.size
    and @window_ranks.size == lanes * @row_ranks.size
  claim every level in 0..root_depth { @root[level].bytes.size == @starts.bytes.size }
  claim every window in 0..@window_ranks.size { has_no_strays(@root, @starts, window) }
  // The ranks are the true ones.
  claim has_ranks(@sizes, @root, @window_ranks.size)
  claim every row in 0..@row_ranks.size { has_ranks(@row_ranks[row], @root, lanes * row) }
  claim every window in 0..@window_ranks.size {
    has_counts(@window_ranks[window], @root, lanes * (window / lanes), window)
  }
  // Each level is inside the bytes, and has a bit for each of its branch's events.
  claim every branch in 0..branch_count { has_room(@levels, @level_starts[branch], branch, @sizes) }

spec fn has_room(levels: [u8], starts: [Size; 3], branch: Int, sizes: Row) -> Bool {
  require 0 <= branch < branch_count

  every level in 0..3 {
    if branch < first_deep_branch {
      starts[level] == 0
    } else {
      starts[level] + 8 * (sizes[branch] / 64 + 1) <= levels.size
    }
  }
}

pub spec fn ActionTree.slot_count(self) -> Int { 64 * (@starts.bytes.size / 8) }

// What the bits mean: the root gives an event's branch, and that branch's levels give its leaf.
// It's none for a slot that has no event. Every claim about actions is in these terms.
pub spec fn ActionTree.action_in(self, slot: Int) -> Action? {
  opaque

  claim result is none or has_event(@starts, slot)

  if not has_event(@starts, slot) { return none }
  branch = branch_at(@root, slot)
  branches[branch].get(@leaf_at(branch, rank_at(@root, branch, slot)))
}

spec fn ActionTree.leaf_at(self, branch: Branch, position: Int) -> Int {
  claim 0 <= result < 8 and result < 1 << depth_of(branch)

  Int(depth_of(branch) > 0 and @level_bit(branch, 0, position))
    + 2 * Int(depth_of(branch) > 1 and @level_bit(branch, 1, position))
    + 4 * Int(depth_of(branch) > 2 and @level_bit(branch, 2, position))
}

spec fn ActionTree.level_bit(self, branch: Branch, level: Int, position: Int) -> Bool {
  require 0 <= level < 3

  has_bit(@levels.get(@level_starts[branch][level] + position / 8) else 0, position % 8)
}

pub spec fn ActionTree.is_one_of(self, actions: ActionSet, slot: Int) -> Bool {
  @action_in(slot) is some(action) and actions.has(action)
}

const field_width = 10

inline fn field_shift(branch: Branch) -> Int { field_width * max(branch - first_deep_branch, 0) }

inline fn field(fields: u64, branch: Branch) -> u64 {
  (fields >> field_shift(branch)) & low_bits(field_width)
}

// `starts` has the windows' possession bits. Returns the tree and the bytes that follow it, or none
// unless each event has a known action, and no other slot has one.
pub simd fn ActionTree.of(bytes: [u8], starts: SavedBits) -> (ActionTree, [u8])? {
  claim if result is some((tree, _)) { identical(tree.starts, starts) }
  claim if result is some((tree, _)) {
    every slot in 0..tree.slot_count() {
      if has_event(starts, slot) { tree.action_in(slot) is not none }
    }
  }

  stride = starts.bytes.size
  if stride % (8 * lanes) != 0 or bytes.size < root_depth * stride { return none }
  root = split_in_three(bytes, stride)
  (sizes, row_ranks, window_ranks) = try count_ranks(root, starts)

  levels = bytes[root_depth * stride..]
  var level_starts: [[Size; 3]; branch_count] = [[0; 3]; branch_count], end: Size = 0
  for branch in first_deep_branch..branch_count {
    invariant every done in 0..branch { has_room(levels, level_starts[done], done, sizes) }

    level_size = 8 * level_words(Int(sizes[branch]))
    if level_size * depth_of(branch) > levels.size - end { return none }
    level_starts[branch] = [
      end,
      if depth_of(branch) > 1 { end + level_size } else { end },
      if depth_of(branch) > 2 { end + 2 * level_size } else { end },
    ]

    end += level_size * depth_of(branch)
  }

  tree = ActionTree { starts, root, sizes, levels, level_starts, row_ranks, window_ranks }
  if tree.count_symbols(~known_symbols) > 0 { return none }
  proof all_are_known(tree, tree.slot_count())
  (tree, levels[end..])
}

// Returns a tree's `sizes`, `row_ranks` and `window_ranks`, or none if the root gives a branch to a
// slot that has no event.
inline fn count_ranks(root: Root, starts: SavedBits) -> (Row, List<Row>, List<u64>)? {
  spec size = starts.bytes.size / 8
  proved require size % lanes == 0
  claim if result is some((sizes, row_ranks, window_ranks)) {
    window_ranks.size == size
      and lanes * row_ranks.size == size
      and has_ranks(sizes, root, size)
      and (every row in 0..row_ranks.size { has_ranks(row_ranks[row], root, lanes * row) })
      and (every window in 0..size {
        has_counts(window_ranks[window], root, lanes * (window / lanes), window)
      })
      and every window in 0..size { has_no_strays(root, starts, window) }
  }

  var row_ranks = List.filled(starts.word_count() / lanes, rows.zeros)
  var window_ranks = List.filled(starts.word_count(), u64(0))
  var totals = rows.zeros, strays = rows.zeros
  for index in 0..row_ranks.size {
    invariant has_ranks(totals, root, lanes * index)

    invariant every window in 0..lanes * index {
      strays[window % lanes] != 0 or has_no_strays(root, starts, window)
    }

    first = lanes * index
    (low, middle, high) = (root[0].row(first), root[1].row(first), root[2].row(first))
    own = starts.row(first)
    strays = row_of(k => strays[k] | ((low[k] | middle[k] | high[k]) & ~occupied(own[k])))

    counts = count_members(low, middle, high)
    prove every k in 0..lanes { has_counts(counts[k], root, first + k, first + k + 1) } by {
      prove every branch in first_deep_branch..branch_count {
        field(counts[k], branch)
          == rank_at(root, branch, 64 * (first + k + 1)) - rank_at(root, branch, 64 * (first + k))
      } by {
        ranks_by_word(root, branch, first + k)
        members_are_in_branch(root, branch, first + k)
      }
    }

    sums = running_sums(counts)
    prove every k in 0..lanes { has_counts(sums[k] -% counts[k], root, first, first + k) } by {
      counts_run_on(root, first, counts, sums, k)
    }

    proof counts_run_on(root, first, counts, sums, lanes - 1)
    edit part = window_ranks[first..][..lanes]
    for k in 0..lanes { part[k] = sums[k] -% counts[k] }
    row_ranks[index] = totals
    totals = row_of(branch => totals[branch] +% field(sums[lanes - 1], branch))
  }

  if rows.is_zero(strays) { (totals, row_ranks, window_ranks) } else { none }
}

// Returns how many events each deep branch has in each window, in that branch's field.
inline fn count_members(low: Row, middle: Row, high: Row) -> Row {
  claim every k in 0..lanes {
    every branch in first_deep_branch..branch_count {
      field(result[k], branch) == with_code(low[k], middle[k], high[k], branch).count_ones()
    }
  }

  var counts = rows.zeros
  for branch in first_deep_branch..branch_count {
    invariant every k in 0..lanes {
      counts[k] >> (field_width * (branch - first_deep_branch)) == 0
    }

    invariant every k in 0..lanes {
      every done in first_deep_branch..branch {
        field(counts[k], done) == with_code(low[k], middle[k], high[k], done).count_ones()
      }
    }

    own = row_of(k => u64(with_code(low[k], middle[k], high[k], branch).count_ones()))
    filled = row_of(k => counts[k] | (own[k] <<% field_shift(branch)))
    prove every k in 0..lanes {
      field(filled[k], branch) == own[k]
        and filled[k] >> (field_shift(branch) + field_width) == 0
        and every earlier in first_deep_branch..branch {
          field(filled[k], earlier) == field(counts[k], earlier)
        }
    } by {
      fills_field(counts[k], own[k], branch)
    }

    counts = filled
  }

  counts
}

// Returns a 1 wherever three words have the three bits of `code`.
inline fn with_code(low: u64, middle: u64, high: u64, code: Int) -> u64 {
  claim if 0 <= code < 8 {
    every bit in 0..64 {
      has_bit(result, bit)
        == (code
          == Int(has_bit(low, bit)) + 2 * Int(has_bit(middle, bit)) + 4 * Int(has_bit(high, bit)))
    }
  }

  (low ^ flip_unless(code, 0)) & (middle ^ flip_unless(code, 1)) & (high ^ flip_unless(code, 2))
}

inline fn flip_unless(code: Int, bit: Int) -> u64 { u64((code >> bit) & 1) -% 1 }

// Returns a bit for each event of a deep branch, which is set if it's one of these leaves. Some
// words of zeros follow, so that a row can be read from any position.
inline fn ActionTree.at_leaves(self, branch: Branch, leaves: u8) -> Marks {
  require branch >= first_deep_branch
  claim marks_leaves(result, self, branch, leaves)

  (size, depth) = (level_words(Int(@sizes[branch])), depth_of(branch))
  var words = List.filled(size + lanes, u64(0))
  edit own = words[..size]
  for leaf in 0..1 << depth {
    invariant every index in 0..size { has_leaves(own[index], self, branch, index, leaves, leaf) }

    if (leaves >> leaf) & 1 == 0 { continue }

    // A branch with fewer than three levels is tested by its last one again.
    (second, third) = (min(1, depth - 1), depth - 1)
    code = (leaf & 1) | (((leaf >> second) & 1) << 1) | (((leaf >> third) & 1) << 2)
    (low, middle, high) = (@level(branch, 0), @level(branch, second), @level(branch, third))
    prove 0 <= code < 8 and every position in 0..64 * size {
      (@leaf_at(branch, position) == leaf)
        == (code
          == Int(low.has(position)) + 2 * Int(middle.has(position)) + 4 * Int(high.has(position)))
    }

    for index in 0..size {
      invariant every at in 0..size {
        has_leaves(own[at], self, branch, at, leaves, leaf + Int(at < index))
      }

      more = with_code(low.word(index), middle.word(index), high.word(index), code)
      prove every bit in 0..64 {
        has_bit(more, bit) == (@leaf_at(branch, 64 * index + bit) == leaf)
      }

      own[index] |= more
    }
  }

  spec unmasked = own
  own[size - 1] &= low_bits(Int(@sizes[branch] % 64))
  prove every position in 0..64 * size {
    has_bit(unmasked[position / 64], position % 64) == has_bit(leaves, @leaf_at(branch, position))
  }

  Marks { words }
}

inline fn ActionTree.level(self, branch: Branch, level: Int) -> SavedBits {
  require branch >= first_deep_branch, 0 <= level < 3
  claim result.bytes.size == 8 * (@sizes[branch] / 64 + 1)
  claim every position in 0..8 * result.bytes.size {
    result.has(position) == @level_bit(branch, level, position)
  }

  size = 8 * level_words(Int(@sizes[branch]))
  bits = SavedBits { bytes: @levels[@level_starts[branch][level]..][..size] }
  proof level_has_bits(self, branch, level, bits)
  bits
}

pub spec fn ActionTree.count_before(self, actions: ActionSet, slot: Int) -> Int {
  decreases slot
  claim result >= 0
    and (result > 0 or every earlier in 0..slot { not @is_one_of(actions, earlier) })

  if slot <= 0 {
    0
  } else {
    @count_before(actions, slot - 1) + Int(@is_one_of(actions, slot - 1))
  }
}

// Returns how many events have one of these actions.
pub fn ActionTree.count(self, actions: ActionSet) -> Size {
  claim result == @count_before(actions, @slot_count())

  proof symbols_count_actions(self, actions, @slot_count())
  @count_symbols(actions.bits)
}

simd fn ActionTree.count_symbols(self, bits: u64) -> Size {
  claim result == symbols_before(self, bits, branch_count, @slot_count())

  var count = u64(0)
  for branch in 0..branch_count {
    invariant count == symbols_before(self, bits, branch, @slot_count())

    leaves = leaves_of(bits, branch)
    if leaves == 0 { continue }
    if branch < first_deep_branch {
      count +%= @count_shallow(bits, branch)
    } else {
      found = @at_leaves(branch, leaves)
      proof counts_deep_branch(self, bits, branch, found, @slot_count())
      proof ranks_stay(found, @sizes[branch], 64 * found.words.size)
      count +%= u64(found.total())
    }
  }

  Int(count)
}

inline fn ActionTree.count_shallow(self, _bits: u64, branch: Branch) -> u64 {
  proved require branch < first_deep_branch and leaves_of(_bits, branch) != 0
  claim result == symbols_in(self, _bits, branch, @slot_count())

  var count = u64(0)
  for index in 0..@row_ranks.size {
    invariant count == symbols_in(self, _bits, branch, 64 * lanes * index)

    row = @in_shallow_branch(branch, Batch { first: lanes * index, picked: [] })
    for k in 0..lanes {
      invariant count == symbols_in(self, _bits, branch, 64 * (lanes * index + k))

      proof {
        shallow_branch_is_marked(self, _bits, branch, lanes * index + k)
        counts_word(row[k], self, _bits, branch, lanes * index + k, 64)
        bit_counts.counts_all(row[k])
      }

      count +%= u64(row[k].count_ones())
    }
  }

  count
}

// `word` marks just the window's events that have one of these actions.
pub spec fn ActionTree.locates(self, actions: ActionSet, window: Int, word: u64) -> Bool {
  every bit in 0..64 { has_bit(word, bit) == @is_one_of(actions, 64 * window + bit) }
}

// Marks the events that have one of these actions, in just these windows.
pub simd fn ActionTree.locate(self, actions: ActionSet, windows: Windows) -> Marks {
  require windows.total == @starts.word_count()
  claim result.words.size == windows.total
  claim every window in 0..windows.total {
    if windows.visits(window) {
      @locates(actions, window, result.at(window))
    } else {
      result.at(window) == 0
    }
  }

  var marks = Marks.new(windows.total)
  for branch in 0..branch_count {
    invariant is_located_up_to(marks, self, actions.bits, windows, branch, 0)

    leaves = leaves_of(actions.bits, branch)
    if leaves == 0 { continue }
    if branch < first_deep_branch {
      for index in 0..windows.batch_count() {
        invariant is_located_up_to(marks, self, actions.bits, windows, branch, index)

        batch = windows.batch(index)
        row = @in_shallow_branch(branch, batch)
        prove every k in 0..lanes {
          marks_symbols(row[k], self, actions.bits, batch.window(k), branch, branch + 1)
        } by {
          shallow_branch_is_marked(self, actions.bits, branch, batch.window(k))
        }

        marks.add(batch, row)
      }
    } else {
      found = @at_leaves(branch, leaves)
      for index in 0..windows.batch_count() {
        invariant is_located_up_to(marks, self, actions.bits, windows, branch, index)

        batch = windows.batch(index)
        shares = @share(branch, found, batch)
        row = deposit(shares, @in_branch(branch, batch))
        prove every k in 0..lanes {
          marks_symbols(row[k], self, actions.bits, batch.window(k), branch, branch + 1)
        } by {
          deep_branch_is_marked(
            row[k],
            shares[k],
            found,
            self,
            actions.bits,
            branch,
            batch.window(k),
          )
        }

        marks.add(batch, row)
      }
    }
  }

  prove every slot in 0..@slot_count() {
    @is_one_of(actions, slot) == @has_symbol(actions.bits, slot)
  } by {
    symbols_are_actions(self, actions, slot)
  }

  marks
}

// Slots that have no event look like the first branch, and are left out.
inline fn ActionTree.in_shallow_branch(self, branch: Branch, batch: Batch) -> Row {
  claim every k in 0..lanes {
    result[k] == members(@root, branch, batch.window(k)) & occupied(@starts.at(batch.window(k)))
  }

  (events, starts) = (@in_branch(branch, batch), @starts.load(batch))
  row_of(k => events[k] & occupied(starts[k]))
}

inline fn ActionTree.in_branch(self, branch: Branch, batch: Batch) -> Row {
  claim every k in 0..lanes { result[k] == members(@root, branch, batch.window(k)) }

  (low, middle, high) = (@root[0].load(batch), @root[1].load(batch), @root[2].load(batch))

  row_of(k => with_code(low[k], middle[k], high[k], branch))
}

// Returns how many events of a deep branch come before a window.
inline fn ActionTree.rank(self, branch: Branch, window: Size) -> u64 {
  claim if branch >= first_deep_branch { result == rank_at(@root, branch, 64 * window) }

  @row_ranks[window / lanes][branch] +% field(@window_ranks[window], branch)
}

pub spec fn ActionTree.points_at(self, slot: Int) -> Int {
  claim 0 <= result <= 3

  Int(@action_in(slot)?.points else 0)
}

// The points that the marked events before a slot scored.
pub spec fn ActionTree.marked_points(self, marks: Marks, slot: Int) -> Int {
  decreases slot

  if slot <= 0 { return 0 }
  @marked_points(marks, slot - 1) + if marks.has(slot - 1) { @points_at(slot - 1) } else { 0 }
}

// Returns the points that the marked events scored. They all have to be in these windows.
pub simd fn ActionTree.points_of(self, marks: Marks, windows: Windows) -> Size {
  require windows.total == @starts.word_count()
  claim if windows.cover(marks) { result == @marked_points(marks, @slot_count()) }

  spec amounts = points_by_window(self, marks, windows.total)
  prove every window in 0..windows.total { marks.at(window) != 0 or amounts[window] == 0 }

  proof if windows.cover(marks) { visits_add_up(windows, amounts) }

  (ones, twos) = (@at_leaves(scoring_branch, 0b1010), @at_leaves(scoring_branch, 0b1100))
  var points = rows.zeros
  for index in 0..windows.batch_count() {
    invariant rows.total(points) == sums.picked_sum(amounts, windows.order(), lanes * index)
    invariant every k in 0..lanes { points[k] <= 3 * 64 * index }

    batch = windows.batch(index)
    marked = extract(marks.load(batch), @in_branch(scoring_branch, batch))
    (low, high) = (@share(scoring_branch, ones, batch), @share(scoring_branch, twos, batch))
    scored =
      row_of(k => u64((marked[k] & low[k]).count_ones() + 2 * (marked[k] & high[k]).count_ones()))
    prove every k in 0..lanes { scored[k] == amounts[batch.window(k)] } by {
      spec scoring = members(@root, scoring_branch, batch.window(k))
      prove has_points(low[k], high[k], self, batch.window(k))
      scores_word(marked[k], low[k], high[k], self, marks, batch.window(k), 64)
      bit_counts.counts_just_below(marked[k] & low[k], ones_below(scoring, 64))
      bit_counts.counts_just_below(marked[k] & high[k], ones_below(scoring, 64))
    }

    proof batch_adds_up(windows, amounts, index, scored)
    points = rows.add(points, scored)
  }

  Int(points.sum())
}

// `found` has a bit for each event of the branch. Returns each window's share, from its first on.
inline fn ActionTree.share(self, branch: Branch, found: Marks, batch: Batch) -> Row {
  proved require branch >= first_deep_branch and batch.first % lanes == 0
  claim every k in 0..lanes { is_share(result[k], found, self, branch, batch.window(k)) }

  if not batch.is_whole_row() {
    picked = batch.picked[..lanes]
    return row_of(k => bits_at(found, @rank(branch, picked[k])))
  }

  before = @row_ranks[batch.first / lanes][branch]
  ranks = @window_ranks[batch.first..][..lanes]
  offsets = row_of(k => before % 64 +% field(ranks[k], branch))
  prove every k in 0..lanes {
    offsets[k] < 64 * lanes
      and 64 * (before / 64) + offsets[k] == rank_at(@root, branch, 64 * batch.window(k))
  } by {
    prove has_counts(ranks[k], @root, batch.first, batch.first + k)
    ranks_grow(@root, branch, 64 * batch.first, 64 * (batch.first + k))
  }

  near = found.words[Int(before / 64)..][..lanes + 1]
  (words, next) = (row_of(k => near[k]), row_of(k => near[k + 1]))
  shares = row_of(k => {
    index = Int((offsets[k] >> 6) & 7)
    bits_from(words[index], next[index], offsets[k])
  })

  prove every k in 0..lanes { is_share(shares[k], found, self, branch, batch.window(k)) } by {
    spec rank = rank_at(@root, branch, 64 * batch.window(k))
    prove shares[k] == bits_from(found.at(rank / 64), found.at(rank / 64 + 1), offsets[k])
  }

  shares
}

inline fn bits_at(found: Marks, position: u64) -> u64 {
  claim every bit in 0..64 { has_bit(result, bit) == found.has(position + bit) }

  bits_from(found.words[Int(position / 64)], found.words[Int(position / 64) + 1], position)
}

// The slot has to have an event. It reads three levels whatever the branch, since the branch can't
// be foreseen. `actions_by_symbol` ignores the bits that weren't the branch's own.
pub inline fn ActionTree.action_at(self, slot: Size) -> Action {
  claim @action_in(slot) is none or @action_in(slot) == result

  (window, bit) = (slot / 64, slot % 64)
  (low, middle, high) = (@root[0].word(window), @root[1].word(window), @root[2].word(window))
  (first, second, third) = ((low >> bit) & 1, (middle >> bit) & 1, (high >> bit) & 1)
  branch = Int(first | (second << 1) | (third << 2))
  alike = (low ^ (first -% 1)) & (middle ^ (second -% 1)) & (high ^ (third -% 1))
  rank = @rank(branch, window) +% u64((alike & low_bits(bit)).count_ones())
  position = Int(rank & flip_unless(Int(branch < first_deep_branch), 0))
  proof {
    prove branch == branch_at(@root, slot)
    members_are_in_branch(@root, branch, window)
    prove alike == members(@root, branch, window)
    bit_counts.counts_below(alike, bit)
    ranks_in_window(@root, branch, window, bit)
    prove if branch >= first_deep_branch { position == rank_at(@root, branch, slot) }
  }

  leaf = @read_level(branch, 0, position)
    + 2 * @read_level(branch, 1, position)
    + 4 * @read_level(branch, 2, position)
  proof {
    spare_bits_are_ignored(branch, leaf, @leaf_at(branch, rank_at(@root, branch, slot)))
    unfold @action_in(slot)
  }

  actions_by_symbol[8 * branch + leaf]
}

inline fn ActionTree.read_level(self, branch: Branch, level: Int, position: Size) -> Int {
  require 0 <= level < 3
  claim result == Int(@level_bit(branch, level, position))

  Int((@levels[@level_starts[branch][level] + position / 8] >> (position % 8)) & 1)
}

const actions_by_symbol: [Action; 64] = list_actions_by_symbol()

fn list_actions_by_symbol() -> [Action; 64] {
  var table = [Action.pass; 64]
  for branch, actions in branches {
    for bits in 0..8 { table[8 * branch + bits] = actions[bits % actions.size] }
  }

  table
}
