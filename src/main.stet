// The command line. It exits with 1 if a file can't be read or written, and with 2 for a mistake in
// the arguments.
import cli
import cores
import io
import ./action { Action }
import ./archive
import ./season { Season }
import ./simulation

// Finds basketball possessions that have some actions in order, with anything in between.
type Command =
  | make(file: cli.File, Make)  // make up seasons of events, and save them in FILE
  | actions(file: cli.File)     // list the actions, and how often each one happens

Command is cli.Cli

data Make {
  seasons: Int where it >= 1, "has to be at least 1" = 1,  // how many seasons
  games: simulation.Games = simulation.full_season,        // how many games a season has
  seed: Int = 1,                                           // the same seed gives the same events
}

Make is cli.Cli

fn make(path: Path, options: Make) {
  archive.save(path, options.seasons, number => {
    Season.of_possessions(simulation.play_season(options.seed, number, options.games))
  })

  seasons = options.seasons.with_noun("season", "seasons")
  Console.print("Saved {seasons} of {options.games.with_noun("game", "games")}.")
}

fn list_actions(path: Path) {
  seasons = archive.open(path)
  counts_by_season = cores.map(seasons.season_numbers(), number => {
    season = seasons.read_season(number)
    Action.all.map(action => season.count(action, 0, season.event_count()))
  })

  for index, action in Action.all {
    total = counts_by_season.sum(counts => counts[index])
    Console.print("{action.label().pad_end(18)} {total.with_commas().pad_start(13)}")
  }
}

fn run(command: Command) {
  match command {
    :make(file, options) => make(file.path(), options)
    :actions(file) => list_actions(file.path())
  }
}

fn main() -> u8 {
  command = cli.read<Command>("plays") catch e { return cli.report(e) }
  run(command) catch e { return io.report(1, "plays: {e}") }
  0
}
