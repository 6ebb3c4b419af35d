// A block is some thousands of a season's possessions, held only as bit vectors. It's small enough
// to stay in the processor's cache, and is searched in place. Numbers are little-endian.
//
//   words     the possessions' starts, and then the clock's planes, with a word for each window
//   words     the wavelet tree of the actions
//   bytes     the scoresheet, if the season was imported
//   zeros     fewer than 64, which make the block's size a multiple of that
//   8 bytes   the number of windows
//   8 bytes   the number of the clock's planes
//   8 bytes   how many of the season's possessions come before the block
//   8 bytes   the first event's tick
//   4 bytes   the CRC-32C of all that
import crc
import ./action { Action }
import ./action_tree { ActionTree }
import ./checksum
import ./clock_bits { ClockBits, ClockIndex, PlaneCount }
import ./events { Events }
import ./game_clock { GameTime }
import ./possession_bits { Possession, PossessionBits, PossessionIndex, Span, has_event }
import ./scoresheet { Draft, Scoresheet }
import ./team { Team }
import ./windows { SavedBits }

const numbers_size = 32

// A block is read faster if it starts on a line of the processor's cache.
pub const alignment = 64

pub type Block {
  pub readonly first_possession: Size,
  pub readonly possessions: PossessionBits,
  pub readonly clock: ClockBits,
  pub readonly actions: ActionTree,
  // A made-up block has none.
  pub readonly sheet: Scoresheet?,
}
  claim identical(@actions.starts, @possessions.starts) and @clock.fits(@possessions.starts)
  claim if @sheet is some(sheet) { sheet.possession_count() == @possessions.count }
  // Each event has one of the known actions.
  claim every slot in 0..@actions.slot_count() {
    if has_event(@possessions.starts, slot) { @actions.action_in(slot) is not none }
  }

pub fn Block.window_count(self) -> Size { @possessions.starts.word_count() }

// The tick has to be one of the block's.
pub inline fn Block.time_at(self, tick: Size) -> GameTime {
  if @sheet is some(sheet) {
    game_clock.time_in(sheet.periods, tick)
  } else {
    game_clock.time_at(tick)
  }
}

// The number is a possession's in its season.
pub inline fn Block.team_in(self, number: Int) -> Team? {
  claim result == @team_of(number - @first_possession)

  @sheet?.team_at(number - @first_possession)
}

// Claims see a block as a row of slots, each of which may have an event.
pub spec fn Block.slot_count(self) -> Int { 64 * (@possessions.starts.bytes.size / 8) }

pub spec fn Block.has_event(self, slot: Int) -> Bool { has_event(@possessions.starts, slot) }

pub spec fn Block.action_in(self, slot: Int) -> Action? { @actions.action_in(slot) }

pub spec fn Block.is_one_of(self, actions: [Action], slot: Int) -> Bool {
  @action_in(slot) is some(action) and actions.has(action)
}

pub spec fn Block.tick_of(self, slot: Int) -> Int { @clock.tick_of(@possessions.starts, slot) }

pub spec fn Block.possession_of(self, slot: Int) -> Int {
  possession_bits.possession_of(@possessions.starts, slot)
}

pub spec fn Block.team_of(self, possession: Int) -> Team? { (try @sheet).team_of(possession) }

// Returns none if the bytes are damaged.
pub fn decode(bytes: [u8], has_scoresheet: Bool = false) -> Block? {
  // No block is searched unless its checksum is right.
  claim if result is not none {
    bytes.size >= checksum.size
      and crc.crc32c(0, bytes[..bytes.size - checksum.size])
        == bytes.load_le32(bytes.size - checksum.size)
  }

  checked = try checksum.verify(bytes)
  if checked.size < numbers_size { return none }

  words = checked[..checked.size - numbers_size]
  window_count = try Size.of(checked.load_le64(words.size))
  plane_count = try PlaneCount.of(checked.load_le64(words.size + 8))
  first_possession = try Size.of(checked.load_le64(words.size + 16))
  first_tick = try Size.of(checked.load_le64(words.size + 24))
  if window_count > words.size / (8 * (1 + plane_count)) { return none }

  // Even if every slot had an event and the longest wait, these numbers would fit.
  slot_count = 64 * i128(window_count)
  _ = try Size.of(first_possession + slot_count)
  _ = try Size.of(first_tick + slot_count * (1 << plane_count))

  stride = 8 * window_count
  starts = SavedBits { bytes: words[..stride] }
  planes =
    List.filled_by(plane_count, n => SavedBits { bytes: words[(1 + n) * stride..][..stride] })
  (actions, rest) = try ActionTree.of(words[(1 + plane_count) * stride..], starts)
  possessions = try PossessionBits.of(starts)
  clock = ClockBits { first_tick, planes }
  prove starts.bytes.size / 8 == window_count and clock.planes.size == plane_count
  prove clock.fits(starts)

  var sheet: Scoresheet? = none, padding = rest
  if has_scoresheet {
    last_tick = clock.index(starts, false).tick_at(try possessions.last_event())
    (sheet, padding) = try Scoresheet.of(rest, possessions.count, first_tick, last_tick)
  }

  if padding.size >= alignment or padding.any(byte => byte != 0) { return none }
  Block { first_possession, possessions, clock, actions, sheet }
}

// Reads a block's events one by one.
pub type Reader { pub readonly block: read Block, starts: PossessionIndex, clock: ClockIndex }
  claim identical(@starts.starts, @block.possessions.starts)
    and @starts.first_number == @block.first_possession
  claim identical(@clock.starts, @block.possessions.starts)
    and identical(@clock.clock, @block.clock)

// A busy reader takes longer to make, and is quicker for each tick that's read.
pub fn Block.reader(self, is_busy: Bool = false) -> Reader {
  claim identical(result.block, self)

  Reader {
    block: self,
    starts: @possessions.index(@first_possession),
    clock: @clock.index(@possessions.starts, is_busy),
  }
}

pub inline fn Reader.action_at(self, slot: Size) -> Action {
  claim if @block.has_event(slot) { result == @block.action_in(slot) }

  @block.actions.action_at(slot)
}

pub inline fn Reader.tick_at(self, slot: Size) -> Int {
  claim if @block.has_event(slot) { result == @block.tick_of(slot) }

  @clock.tick_at(slot)
}

// These are the number and the bounds of the possession that has this slot's event.
pub spec fn Block.is_possession_at(self, possession: Possession, slot: Int) -> Bool {
  possession.number == @first_possession + @possession_of(slot)
    and possession.start <= slot < possession.end
    and every other in 0..@slot_count() {
      if @has_event(other) {
        (possession.start <= other < possession.end)
          == (@possession_of(other) == @possession_of(slot))
      }
    }
}

pub inline fn Reader.possession_at(self, slot: Size) -> Possession {
  claim if @block.has_event(slot) { @block.is_possession_at(result, slot) }

  @starts.at(slot)
}

pub inline fn Reader.possession_number_at(self, slot: Size) -> Int {
  claim if @block.has_event(slot) {
    result == @block.first_possession + @block.possession_of(slot)
  }

  @starts.number_at(slot)
}

pub fn Reader.possessions(self) -> List<Possession> {
  var all = List<Possession>(), start = 0
  while @starts.next_event(start) is some(slot) {
    possession = @possession_at(slot)
    all.push(possession)
    start = possession.end
  }

  all
}

// Writes a season's blocks.
pub type Writer { blocks: List<List<u8>> = [], possession_count: Size = 0 }

pub fn Writer.new() -> Writer { Writer {} }

// Adds the season's next possessions, as one block unless some are too long for a window.
// Imported ones come with a scoresheet.
pub fn Writer.add(edit self, events: Events, sheet: Draft? = none) {
  var start = 0, added = 0
  while start < events.actions.size {
    spans = possession_bits.pack(events.openings, start)
    end = start + spans[spans.size - 1].first
    (ticks, count) = (events.ticks[start..end], spans.sum(span => span.starts.count_ones() - 1))
    @add_block(events.actions[start..end], ticks, spans, sheet?.part(added, count, ticks))
    @possession_count += count
    (start, added) = (end, added + count)
  }
}

// Returns the blocks that have been written since the last call.
pub fn Writer.take_blocks(edit self) -> List<List<u8>> { replace(edit @blocks, []) }

simd fn Writer.add_block(edit self, actions: [u8], ticks: [Int], spans: [Span], sheet: Draft?) {
  var bytes = List<u8>()
  bytes.reserve(usual_window_size * spans.size)
  for span in spans { bytes.put_le64(span.starts) }
  plane_count = clock_bits.write(edit bytes, ticks, spans)
  action_tree.write(edit bytes, actions, spans)
  if sheet is some(draft) { draft.write(edit bytes) }
  bytes.grow_by((-bytes.size - numbers_size - checksum.size).floor_mod(alignment), 0)
  for number in [spans.size, plane_count, @possession_count, ticks[0]] {
    bytes.put_le64(u64(number))
  }

  checksum.append(edit bytes)
  @blocks.push(bytes)
}

// A window seldom takes more bytes than this.
const usual_window_size = 100
