// Saves each CSV as a season. It holds a block's worth of events at a time.
import io
import streams
import system
import ./archive
import ./block { Writer }
import ./events { Events }
import ./game_clock { Timeline }
import ./play_by_play { Play, Problem }
import ./scoresheet { Draft }
import ./team { Team }

// Each has a file's name.
pub type Refusal = no_events(Text) | bad_row(Text, line: Int, problem: Problem)

Refusal is Shown {
  fn text(self) -> LogLine {
    match self {
      :no_events(name) => "{system.unquoted_line(name)} has no events"
      :bad_row(name, line, problem) => "{system.unquoted_line(name)}:{line}: {problem}"
    }
  }
}

pub data Saved { possessions: Int = 0, events: Int = 0 }

pub fn save(path: Path, sources: [Path]) -> Saved {
  // Nothing is written but by one save, which is all or nothing. It only ends well if each CSV was
  // read to its end.
  claim never uses files except [files.read, archive.save]
  claim archive.save.calls.size <= 1
  claim if fails { archive.save never returned _ }
  claim if succeeds { read_plays never failed }

  var saved = Saved {}
  archive.save(
    path,
    :v4,
    sources.size,
    add => for index, source in sources {
      var recorder = Recorder {}
      read_plays(source, play => {
        recorder.add(play)
        for bytes in recorder.writer.take_blocks() { add(index + 1, bytes) }
        saved.possessions += Int(play.begins_possession)
        saved.events += 1
      })

      if recorder.actions.is_empty() { fail Refusal.no_events(source.display()) }
      recorder.write_batch()
      for bytes in recorder.writer.take_blocks() { add(index + 1, bytes) }
    },
  )

  saved
}

fn read_plays(source: Path, visit: fn(Play) fails io.Error) {
  file = io.open(source)
  var lines = streams.LineReader.new(system.no_limit), reader = play_by_play.Reader.new()
  {
    while file.next_line(edit lines) {
      if reader.add_line(lines.line_with_ending()) is some(play) { visit(play) }
    }

    reader.end()
  } catch Problem(problem) {
    fail Refusal.bad_row(source.display(), reader.row_line(), problem)
  }
}

// This is about as many as a made-up block has.
const events_per_batch = 60_000

// Gathers a season's events into batches of whole possessions, and writes them as blocks.
type Recorder {
  writer: Writer = Writer.new(),
  timeline: Timeline = Timeline.new(),
  // The batch so far, as `Events` and `Draft` have it.
  actions: List<u8> = [],
  ticks: List<Int> = [],
  openings: List<u64> = [0],
  teams: List<Team> = [],
  distinct_teams: Set<Team> = Set(),
}

fn Recorder.add(edit self, play: Play) {
  if play.begins_possession {
    if @actions.size >= events_per_batch or @distinct_teams.size == scoresheet.most_teams {
      @write_batch()
    }

    @openings[@actions.size / 64] |= u64(1) << (@actions.size % 64)
    @teams.push(play.team)
    @distinct_teams.add(play.team)
  }

  @actions.push(u8(Int(play.action)))
  @ticks.push(@timeline.add(play.time))
  @openings.grow_to(@actions.size / 64 + 1, 0)
}

fn Recorder.write_batch(edit self) {
  events.end_openings(edit @openings, @actions.size)
  @writer.add(
    Events { actions: @actions, ticks: @ticks, openings: @openings },
    Draft { periods: @timeline.periods, teams: @teams },
  )

  @actions.clear()
  @ticks.clear()
  @openings = [0]
  @teams.clear()
  @distinct_teams.clear()
}
