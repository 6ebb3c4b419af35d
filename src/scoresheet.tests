import crc
import random
import ./action { Action }
import ./block { Block }
import ./samples { Event, Played, season_of }

// Returns each event's team, game, quarter, time left and action, by possession.
fn lines_in(source: Block) -> List<List<Text>> {
  events = samples.possessions_in(source)
  var lines = List<List<Text>>()
  for index, possession in source.reader().possessions() {
    own = source.team_in(possession.number) else panic("it was imported")
    lines.push(events[index].map(event => {
      time = source.time_at(event.tick)
      expect time.ticks_left <= 7200
      "{own.name()} {time.game} {time.quarter} {time.ticks_left} {event.action}"
    }))
  }

  lines
}

test "imported blocks give back every event, with its time and its team" (seed: u32) {
  var rng = random.new(seed)
  season =
    samples.draw_played(edit rng, rng.between(1, 60), ["BOS", "bos", "7", "GS09"], Action.all)
  found = samples.imported_blocks_of(season, rng.between(1, 60))
    .flat_map(bytes => lines_in(block.decode(bytes, true) else panic("it was just written")))
  expect found == season.map(own => own.events.map(event => {
    "{own.team} {own.game} {own.quarter} {7200 - event.tick} {event.action}"
  }))
}

fn small_block() -> List<u8> {
  events = season_of("screen@7100 drive@7200 | steal@4200 | pass@4201 made_two@4250")
  samples.imported_blocks_of([
    Played { team: "NYK", game: 7, quarter: 4, events: events[0] },
    Played { team: "GS", game: 9999, quarter: 14, events: events[1] },
    Played { team: "NYK", game: 9999, quarter: 14, events: events[2] },
  ])[0]
}

test "the format, worked by hand" {
  var expected = concat([u64(2).le_bytes(), u64(2).le_bytes()])
  expected.extend([100, 0, 0, 0, 7, 0, 4, 0, 0x1d, 0x0c, 0, 0, 0x0f, 0x27, 14, 0])
  expected.extend(concat([" NYK  GS", [0, 1, 0], [0; 64]]))
  expect small_block().contains(expected)
}

test "skipped games and quarters take up none of the clock's bits" {
  source = block.decode(small_block(), true) else panic("it was just written")
  expect source.clock.planes.size == 7
}

test "neither kind of block passes for the other" {
  expect block.decode(small_block(), false) is none
  expect block.decode(samples.blocks_of(season_of("pass@0"))[0], true) is none
}

test "a changed byte with a mended checksum is refused, or leaves each event a time and a team" {
  sound = small_block()
  for at in 0..sound.size - 4 {
    for byte in [0, 1, 2, 32, 65, 255] {
      var bytes = copy sound[..sound.size - 4]
      bytes[at] = u8(byte)
      bytes.put_le32(crc.crc32c(0, bytes))
      if block.decode(bytes, true) is some(source) {
        expect lines_in(source).size == source.possessions.count
      }
    }
  }
}
