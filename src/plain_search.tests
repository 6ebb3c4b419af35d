// The search as the spec words it, for tests to compare with. It tries every stretch of every
// possession, on plain lists, and calls none of the real code.
import ./action { Choices }
import ./matching { Query }
import ./samples { Event }

// `first` and `last` count events from the start of the season.
pub data PlainMatch { possession: Int, first: Int, last: Int, ticks: Int, points: Int }

pub fn find(possessions: [List<Event>], query: Query) -> List<PlainMatch> {
  var matches = List<PlainMatch>(), offset = 0
  for possession, events in possessions {
    var candidates = List<PlainMatch>()
    for first in 0..events.size {
      for last in first..events.size {
        stretch = events[first..last + 1]
        ticks = events[last].tick - events[first].tick
        if query.max_ticks is some(limit) and ticks > limit { continue }
        if stretch.any(event => query.ruled_out.has(event.action)) { continue }
        if not has_in_order(stretch, query.wanted) { continue }

        points = samples.points_of(events)
        candidates.push(PlainMatch {
          possession,
          first: offset + first,
          last: offset + last,
          ticks,
          points,
        })
      }
    }

    candidates.sort_by(found => (found.ticks, found.last - found.first, found.first))
    matches.extend(candidates.first_items(1))
    offset += events.size
  }

  matches
}

fn has_in_order(events: [Event], wanted: [Choices]) -> Bool {
  var seen = 0
  for event in events {
    if seen < wanted.size and wanted[seen].has(event.action) { seen += 1 }
  }

  seen == wanted.size
}
