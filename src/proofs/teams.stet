// Why the teams' figures add up to those of the same search with no team.
part of matching

// Naming a team changes nothing about its own possessions, and leaves out all the others.
pub proof fn team_keeps_its_matches(source: Block, query: Query, own: Team, possession: Int) {
  require query.team is none

  spec narrowed = Query { ..query, team: own }
  claim is_matched(source, narrowed, possession)
    == (is_matched(source, query, possession) and source.team_of(possession) == own)

  prove every last in 0..source.slot_count() {
    every first in 0..last + 1 {
      is_match(source, narrowed, first, last)
        == (is_match(source, query, first, last)
          and source.team_of(source.possession_of(last)) == own)
    }
  }
}

// The four figures in a search's totals.
pub type Figure = matched | matched_points | searched | searched_points

// The possessions' figures run up to a possession, and the searched points up to a slot.
spec fn figure_before(source: Block, query: Query, figure: Figure, end: Int) -> Int {
  match figure {
    :matched => matched_count(source, query, end)
    :matched_points => matched_points(source, query, end)
    :searched => searched_count(source, query.team, end)
    :searched_points => points_before(source, query.team, end)
  }
}

spec fn end_for(source: Block, figure: Figure) -> Int {
  if figure is :searched_points { source.slot_count() } else { source.possessions.count }
}

// The sum of that figure for the searches of each of the first `count` teams.
spec fn sum_by_team(
  source: Block,
  query: Query,
  figure: Figure,
  end: Int,
  teams: [Team],
  count: Int,
) -> Int {
  decreases count
  claim if end <= 0 { result == 0 }

  own = teams.get(count - 1) else return 0
  sum_by_team(source, query, figure, end, teams, count - 1)
    + figure_before(source, Query { ..query, team: own }, figure, end)
}

// The list has no team twice, and has each that the block has. It may have others.
spec fn lists_teams(teams: [Team], source: Block) -> Bool {
  (every later in 0..teams.size {
    every earlier in 0..later { teams[earlier] != teams[later] }
  })
    and every possession in 0..source.possessions.count {
      source.team_of(possession) is some(own) and teams.has(own)
    }
}

pub proof fn teams_add_up(source: Block, query: Query, figure: Figure, teams: [Team]) {
  spec end = end_for(source, figure)

  require query.team is none, lists_teams(teams, source)

  claim sum_by_team(source, query, figure, end, teams, teams.size)
    == figure_before(source, query, figure, end)

  teams_add_up_before(source, query, figure, end, teams)
}

proof fn teams_add_up_before(source: Block, query: Query, figure: Figure, end: Int, teams: [Team]) {
  require query.team is none, lists_teams(teams, source), end <= end_for(source, figure)
  decreases end
  claim sum_by_team(source, query, figure, end, teams, teams.size)
    == figure_before(source, query, figure, end)

  if end > 0 {
    teams_add_up_before(source, query, figure, end - 1, teams)
    goes_to_one_team(source, query, figure, end, teams, teams.size)
    if figure is :searched_points and source.has_event(end - 1) {
      possession_bits.events_are_in_possessions(source.possessions.starts, end - 1)
    }
  }
}

// What one more possession or slot adds to a figure, it adds for its own team and for no other.
proof fn goes_to_one_team(
  source: Block,
  query: Query,
  figure: Figure,
  end: Int,
  teams: [Team],
  count: Int,
) {
  require query.team is none, lists_teams(teams, source), end > 0, 0 <= count <= teams.size
  decreases count

  spec possession = if figure is :searched_points { source.possession_of(end - 1) } else { end - 1 }
  spec added =
    figure_before(source, query, figure, end) - figure_before(source, query, figure, end - 1)
  claim sum_by_team(source, query, figure, end, teams, count)
    == sum_by_team(source, query, figure, end - 1, teams, count)
      + if any at in 0..count { source.team_of(possession) == teams[at] } { added } else { 0 }

  if count > 0 {
    goes_to_one_team(source, query, figure, end, teams, count - 1)
    team_keeps_its_matches(source, query, teams[count - 1], possession)
  }
}
