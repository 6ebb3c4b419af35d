// The figures that a search adds up.
import ./block { Block }
import ./landmarks
import ./matching
import ./search { Findings }
import ./team { Team }

// A number of possessions, and the points that they scored.
pub data Tally { possessions: Int = 0, points: Int = 0 }

pub fn Tally.add(edit self, other: Tally) {
  @possessions += other.possessions
  @points += other.points
}

pub fn Tally.of_findings(findings: Findings) -> Tally {
  Tally { possessions: findings.matches.size, points: findings.points }
}

// Counts all the block's possessions, or only one team's.
pub fn Tally.of_block(source: Block, only: Team?) -> Tally {
  claim result.possessions == matching.searched_count(source, only, source.possessions.count)
  claim result.points == matching.points_before(source, only, source.slot_count())

  if only is some(wanted) {
    proof matching.sheet_counts_searched(source, wanted, source.possessions.count)
    possessions = source.sheet?.count(wanted) else 0
    return Tally { possessions, points: landmarks.team_points(source, wanted) }
  }

  Tally { possessions: source.possessions.count, points: landmarks.all_points(source) }
}
