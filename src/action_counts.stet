// Prints each action's name, and how often it happens in a file's seasons.
import cores
import ./action { Action }
import ./action_tree { ActionSet }
import ./archive
import ./output

pub fn print(path: Path) {
  seasons = archive.open(path)
  counts_by_season = cores.map(seasons.season_numbers(), number => {
    var counts = List.filled(Action.all.size, 0)
    seasons.read_season(number, next => {
      for index, action in Action.all {
        counts[index] += next.actions.count(ActionSet.of([action]))
      }
    })

    counts
  })

  output.write_with(
    add => for index, action in Action.all {
      total = counts_by_season.sum(counts => counts[index])
      add("{action.label().pad_end(18)} {total.with_commas().pad_start(13)}\n")
    }
  )
}
