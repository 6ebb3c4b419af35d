// Prints the events of one possession, or of a whole season.
import ./archive
import ./block { Block }
import ./output
import ./report

// Each has how many there are.
pub type OutOfRange = season(Int) | possession(Int)

OutOfRange is Shown {
  fn text(self) -> LogLine {
    match self {
      :season(count) => "the file's seasons are numbered 1 to {count}"
      :possession(count) => "that season's possessions are numbered 1 to {count}"
    }
  }
}

pub fn show(path: Path, season_number: Int, possession_number: Int?) {
  seasons = archive.open(path)
  if not (1 <= season_number <= seasons.season_count()) {
    fail OutOfRange.season(seasons.season_count())
  }

  // This checks the whole season before any of it is printed.
  var count = 0
  seasons.read_season(season_number, next => { count += next.possessions.count })
  if possession_number is some(number) and not (1 <= number <= count) {
    fail OutOfRange.possession(count)
  }

  output.print(report.event_heading(seasons.has_teams()))
  seasons.read_season(season_number, next => print_events(next, possession_number))
}

fn print_events(source: Block, possession_number: Int?) {
  index = possession_number.map(number => number - 1 - source.first_possession)
  if index is some(at) and not (0 <= at < source.possessions.count) { return }

  reader = source.reader()
  output.write_with(
    add => for at, possession in reader.possessions() {
      if index is none or index == at { add(report.describe_events(reader, possession)) }
    }
  )
}
