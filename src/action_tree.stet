// A block's actions, as a wavelet tree that's wide and shallow.
//
// The root is three bit vectors, which sort the events into eight branches. Each branch has up to
// three more, with a bit for each of its own events, which tell its actions apart. A rank in the
// root leads down to an event's bits in its branch, and a select leads back up. Common actions have
// short codes, so an event takes about 4.3 bits.
//
// This file says what the bits mean, and each job that's done with them has a part of its own.
part action_tree/writing, action_tree/decoding, action_tree/branches, action_tree/reading
part action_tree/counting, action_tree/locating, action_tree/scoring
part proofs/leaves, proofs/ranks, proofs/tree_counts

import ./action { Action }
import ./bit_counts { is_spread, ones_below }
import ./clock_bits { write_plane }
import ./possession_bits { Span, has_event, occupied }
import ./rows { Row, bits_from, deposit, extract, lanes, low_bits, row_of, running_sums }
import ./sums
import ./windows { Batch, Marks, SavedBits, Windows, batch_adds_up, ranks_stay, visits_add_up }

pub const root_depth = 3
const branch_count = 1 << root_depth

type Branch = Int where 0 <= it < branch_count

// Saved files depend on this order.
const branches: List<List<Action>> = [
  [:pass],
  [:dribble],
  [:inbound, :defensive_rebound],
  [:screen, :drive],
  [:missed_free_throw, :made_free_throw, :made_two, :made_three],
  [:missed_two, :missed_three, :foul, :corner_pass],
  [:steal, :offensive_rebound, :handoff, :entry_pass, :turnover, :cut, :roll, :isolation],
  [:lob, :pop, :switch, :post_up, :double_team, :pump_fake, :timeout],
]

// Returns how many bit vectors a branch has. The first two have none, as they have one action each.
inline fn depth_of(branch: Branch) -> Int { branch / 2 }

const first_deep_branch = 2

// This branch has every action that scores, and each one's position in it is its points.
const scoring_branch = 4

expect branches[scoring_branch].map(action => Int(action.points)) == [0, 1, 2, 3]
expect Action.all.all(action => action.points == 0 or branches[scoring_branch].has(action))

// An action's symbol is 8 times its branch, plus its leaf, which is its position in the branch.
const symbols: [u8; 32] = list_symbols()

fn list_symbols() -> [u8; 32] {
  var table = [u8(0); 32]
  for branch, actions in branches {
    for leaf, action in actions { table[Int(action)] = u8(8 * branch + leaf) }
  }

  table
}

// A bit for each symbol.
pub type ActionSet { bits: u64 }
  claim @bits & ~known_symbols == 0

const known_symbols: u64 = Action.all.sum(action => u64(1) << symbols[Int(action)])

pub spec fn ActionSet.has(self, action: Action) -> Bool { has_bit(@bits, symbols[Int(action)]) }

pub inline fn ActionSet.contains(self, action: Action) -> Bool {
  claim result == @has(action)

  (@bits >> symbols[Int(action)]) & 1 != 0
}

pub fn ActionSet.of(actions: [Action]) -> ActionSet {
  claim every action: Action { result.has(action) == actions.has(action) }

  var bits = u64(0)
  for index, action in actions {
    invariant every other: Action {
      has_bit(bits, symbols[Int(other)]) == actions[..index].has(other)
    }

    bits |= u64(1) << symbols[Int(action)]
  }

  ActionSet { bits }
}

// Returns a bit for each of a branch's leaves, given one for each symbol.
inline fn leaves_of(bits: u64, branch: Branch) -> u8 {
  claim every leaf in 0..8 {
    has_bit(result, leaf) == (leaf < 1 << depth_of(branch) and has_bit(bits, 8 * branch + leaf))
  }

  u8.wrap((bits >> (8 * branch)) & low_bits(1 << depth_of(branch)))
}

inline fn split_in_three(bytes: [u8], stride: Size) -> [SavedBits; 3] {
  [
    SavedBits { bytes: bytes[..stride] },
    SavedBits { bytes: bytes[stride..][..stride] },
    SavedBits { bytes: bytes[2 * stride..][..stride] },
  ]
}

type Root = [SavedBits; root_depth]

spec fn branch_at(root: Root, slot: Int) -> Int {
  Int(root[0].has(slot)) + 2 * Int(root[1].has(slot)) + 4 * Int(root[2].has(slot))
}

// How many of a branch's events come before a slot.
spec fn rank_at(root: Root, branch: Int, slot: Int) -> Int {
  decreases slot
  claim 0 <= result <= max(slot, 0)

  if slot <= 0 {
    0
  } else {
    rank_at(root, branch, slot - 1) + Int(branch_at(root, slot - 1) == branch)
  }
}

// Returns how many words each bit vector has, in a branch with this many events.
inline fn level_words(size: Size) -> Size { size / 64 + 1 }

// The ranks aren't saved. They're counted as the bits are read, so they can't disagree with them.
pub type ActionTree {
  pub readonly starts: SavedBits,
  root: Root,
  // How many events each deep branch has.
  sizes: Row,
  // The branches' bit vectors, and where each starts. A missing level starts where the first does.
  levels: [u8],
  level_starts: [[Size; 3]; branch_count],
  // For each row of windows, how many events of each branch come before the row.
  row_ranks: List<Row>,
  // For each window, how many come before it in its row, in a field for each deep branch.
  window_ranks: List<u64>,
}
  claim @starts.bytes.size == 8 * @window_ranks.size
    and @window_ranks.size == lanes * @row_ranks.size
  claim every level in 0..root_depth { @root[level].bytes.size == @starts.bytes.size }
  claim every window in 0..@window_ranks.size { has_no_strays(@root, @starts, window) }
  // The ranks are the true ones.
  claim has_ranks(@sizes, @root, @window_ranks.size)
  claim every row in 0..@row_ranks.size { has_ranks(@row_ranks[row], @root, lanes * row) }
  claim every window in 0..@window_ranks.size {
    has_counts(@window_ranks[window], @root, lanes * (window / lanes), window)
  }
  // Each level is inside the bytes, and has a bit for each of its branch's events.
  claim every branch in 0..branch_count { has_room(@levels, @level_starts[branch], branch, @sizes) }

spec fn has_room(levels: [u8], starts: [Size; 3], branch: Int, sizes: Row) -> Bool {
  require 0 <= branch < branch_count

  every level in 0..3 {
    if branch < first_deep_branch {
      starts[level] == 0
    } else {
      starts[level] + 8 * (sizes[branch] / 64 + 1) <= levels.size
    }
  }
}

pub spec fn ActionTree.slot_count(self) -> Int { 64 * (@starts.bytes.size / 8) }

// What the bits mean: the root gives an event's branch, and that branch's levels give its leaf.
// It's none for a slot that has no event. Every claim about actions is in these terms.
pub spec fn ActionTree.action_in(self, slot: Int) -> Action? {
  opaque

  claim result is none or has_event(@starts, slot)

  if not has_event(@starts, slot) { return none }
  branch = branch_at(@root, slot)
  branches[branch].get(@leaf_at(branch, rank_at(@root, branch, slot)))
}

spec fn ActionTree.leaf_at(self, branch: Branch, position: Int) -> Int {
  claim 0 <= result < 8 and result < 1 << depth_of(branch)

  Int(depth_of(branch) > 0 and @level_bit(branch, 0, position))
    + 2 * Int(depth_of(branch) > 1 and @level_bit(branch, 1, position))
    + 4 * Int(depth_of(branch) > 2 and @level_bit(branch, 2, position))
}

spec fn ActionTree.level_bit(self, branch: Branch, level: Int, position: Int) -> Bool {
  require 0 <= level < 3

  has_bit(@levels.get(@level_starts[branch][level] + position / 8) else 0, position % 8)
}

pub spec fn ActionTree.is_one_of(self, actions: ActionSet, slot: Int) -> Bool {
  @action_in(slot) is some(action) and actions.has(action)
}

const field_width = 10

inline fn field_shift(branch: Branch) -> Int { field_width * max(branch - first_deep_branch, 0) }

inline fn field(fields: u64, branch: Branch) -> u64 {
  (fields >> field_shift(branch)) & low_bits(field_width)
}

// Returns a 1 wherever three words have the three bits of `code`.
inline fn with_code(low: u64, middle: u64, high: u64, code: Int) -> u64 {
  claim if 0 <= code < 8 {
    every bit in 0..64 {
      has_bit(result, bit)
        == (code
          == Int(has_bit(low, bit)) + 2 * Int(has_bit(middle, bit)) + 4 * Int(has_bit(high, bit)))
    }
  }

  (low ^ flip_unless(code, 0)) & (middle ^ flip_unless(code, 1)) & (high ^ flip_unless(code, 2))
}

inline fn flip_unless(code: Int, bit: Int) -> u64 { u64((code >> bit) & 1) -% 1 }
