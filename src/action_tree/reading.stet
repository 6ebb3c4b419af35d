// Reads one event's action, by going down from the root to its leaf.
part of action_tree

// The slot has to have an event. It reads three levels whatever the branch, since the branch can't
// be foreseen. `actions_by_symbol` ignores the bits that weren't the branch's own.
pub inline fn ActionTree.action_at(self, slot: Size) -> Action {
  claim @action_in(slot) is none or @action_in(slot) == result

  (window, bit) = (slot / 64, slot % 64)
  (low, middle, high) = (@root[0].word(window), @root[1].word(window), @root[2].word(window))
  (first, second, third) = ((low >> bit) & 1, (middle >> bit) & 1, (high >> bit) & 1)
  branch = Int(first | (second << 1) | (third << 2))
  alike = (low ^ (first -% 1)) & (middle ^ (second -% 1)) & (high ^ (third -% 1))
  rank = @rank(branch, window) +% u64((alike & low_bits(bit)).count_ones())
  position = Int(rank & flip_unless(Int(branch < first_deep_branch), 0))

  // The prover has to be shown that this is the rank by which `action_in` is defined.
  proof ranks_event(@root, slot, branch, alike)
  prove if branch >= first_deep_branch { position == rank_at(@root, branch, slot) }

  leaf = @read_level(branch, 0, position)
    + 2 * @read_level(branch, 1, position)
    + 4 * @read_level(branch, 2, position)
  proof {
    spare_bits_are_ignored(branch, leaf, @leaf_at(branch, rank_at(@root, branch, slot)))
    unfold @action_in(slot)
  }

  actions_by_symbol[8 * branch + leaf]
}

inline fn ActionTree.read_level(self, branch: Branch, level: Int, position: Size) -> Int {
  require 0 <= level < 3
  claim result == Int(@level_bit(branch, level, position))

  Int((@levels[@level_starts[branch][level] + position / 8] >> (position % 8)) & 1)
}

const actions_by_symbol: [Action; 64] = list_actions_by_symbol()

fn list_actions_by_symbol() -> [Action; 64] {
  var table = [Action.pass; 64]
  for branch, actions in branches {
    for bits in 0..8 { table[8 * branch + bits] = actions[bits % actions.size] }
  }

  table
}
