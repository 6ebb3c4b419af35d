// The command line. It exits with 1 if a file is refused, or can't be read or written, and with 2
// for a mistake in the arguments.
import cli
import io
import system
import ./action { Action, Choices }
import ./action_counts
import ./archive
import ./block_search
import ./game_clock
import ./importing
import ./listing
import ./making
import ./matching { Query }
import ./output
import ./report
import ./showing
import ./simulation
import ./team { Team }
import ./totals

// The only totals that are printed are those of a `Totals`, whose claims say what they are.
claim never uses report.summary except [totals.Totals.summary]

// No command changes a file but by a save, which only begins if that file may be replaced.
claim never uses files except [files.read, io.save_with]

claim before io.save_with(path, _, _) inside archive.save {
  last archive.is_other_file(path) returned false
}

// Apart from cli's own, all output is written in a way that fails if it's lost.
claim never uses Stdout except [io.with_stdout, cli.read, cli.report]

// Finds basketball possessions that have some actions in order, with anything in between.
type Command =
  | make(file: cli.File, Make)            // make up seasons of events, and save them in FILE
  | import(file: cli.File, csv: Sources)  // save each CSV of play-by-play as a season, in FILE
  // find the possessions that have these steps in order, each an action or a choice like drive/cut
  | find(file: cli.File, step: Steps, Find)
  // list the events of one possession, or of a whole season
  | show(file: cli.File, season: Int, possession: Int?)
  | actions(file: cli.File)  // list the actions, and how often each one happens

Command is cli.Cli

data Make {
  seasons: Int where it >= 1, "has to be at least 1" = 1,  // how many seasons
  games: simulation.Games = simulation.full_season,        // how many games a season has
  seed: Int = 1,                                           // the same seed gives the same events
}

Make is cli.Cli

type Sources = List<cli.File> where it.size > 0
type Steps = List<Text> where it.size > 0

data Find {
  within: Duration?,      // the most time from the first action to the last, such as 4.5s
  without: List<Action>,  // an action that mustn't be inside a match
  team: Text?,            // search only this team's possessions, in an imported file
  top: Size?,             // how many of the tightest matches to list (10 by default)
  all: Bool,              // list every match, in the order it was played
} where top is none or not all, "--top and --all can't be used together"

Find is cli.Cli { without as "--without ACTION", team as "--team TEAM" }

fn make(path: Path, options: Make) {
  making.make(path, options.seed, options.seasons, options.games)
  seasons = options.seasons.with_noun("season", "seasons")
  output.print("Saved {seasons} of {options.games.with_noun("game", "games")}.")
}

fn import_seasons(path: Path, sources: [Path]) {
  saved = importing.save(path, sources)
  seasons = sources.size.with_noun("season", "seasons")
  possessions = saved.possessions.with_noun("possession", "possessions")
  output.print(
    "Saved {seasons}, with {possessions} and {saved.events.with_noun("event", "events")}."
  )
}

// Reads an action's name, or several that are joined by slashes. As in `--without`, a name may have
// underscores for its hyphens.
fn read_step(step: Str) -> Choices {
  var choices: Choices = []
  for name in step.split('/') {
    if name.is_empty() {
      fail cli.invalid("plays", "{quoted_line(step)} has an empty choice")
    }

    choices.push_unique(Action.from_name(name.replace("-", "_")) else {
      known = system.unquoted_line(Action.all.map(action => action.label()).join(", "))
      fail cli.invalid("plays", "the action {quoted_line(name)} has to be one of {known}")
    })
  }

  choices
}

// The query has the steps, the team and the limit that were asked for.
spec fn is_as_asked(query: Query, wanted: [Choices], options: Find) -> Bool {
  query.wanted == wanted
    and query.ruled_out == options.without
    and if options.team is some(name) {
      query.team is some(only) and only.is_named(name)
    } else {
      query.team is none
    }
    and if options.within is some(limit) {
      query.max_ticks is some(ticks) and game_clock.is_limit_in_ticks(ticks, limit)
    } else {
      query.max_ticks is none
    }
}

fn find(path: Path, wanted: [Choices], options: Find) {
  claim before block_search.find(_, query, _) { is_as_asked(query, wanted, options) }

  if matching.first_clash(wanted, options.without) is some(action) {
    fail cli.invalid("plays", "{action.label()} is both wanted and ruled out")
  }

  max_ticks = options.within.map(limit => game_clock.whole_ticks_in(limit))
  seasons = archive.open(path)
  only = options.team.map(name => Team.read(name) else fail listing.NoSuchTeam { name })
  query = Query { wanted, ruled_out: options.without, max_ticks, team: only }
  listing.print(seasons, query, if options.all { none } else { options.top else 10 })
}

fn run() {
  command = cli.read<Command>("plays", reject_repeats: true, prints_help: false) catch e {
    if e.reason is not :help { fail e }
    return output.write_with(add => for line in e.help { add("{line}\n") })
  }

  match command {
    :make(file, options) => make(file.path(), options)
    :import(file, sources) => import_seasons(file.path(), sources.map(source => source.path()))
    :find(file, steps, options) => find(file.path(), steps.map(step => read_step(step)), options)
    :show(file, season, possession) => showing.show(file.path(), season, possession)
    :actions(file) => action_counts.print(file.path())
  }
}

fn main() -> u8 {
  // If output can't be written, the exit code is 1.
  claim if io.with_stdout failed _ { result == 1 }

  run() catch failure {
    return match failure {
      cli.Error(e) => cli.report(e)
      listing.NoSuchTeam(e) =>
        cli.report(cli.invalid("plays", "the file has no team {quoted_line(e.name)}"))
      showing.OutOfRange(e) => cli.report(cli.invalid("plays", "{e}"))
      io.Error(e) => io.report(1, "plays: {e}")
      importing.Refusal(e) => io.report(1, "plays: {e}")
      archive.Unreadable(e) => io.report(1, "plays: {e}")
      archive.WouldDestroy(e) => io.report(1, "plays: {e}")
    }
  }

  0
}
