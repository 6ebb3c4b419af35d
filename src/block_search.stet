// Searches one block: the sieve counts its matches, and the search finds those that are listed.
import ./block { Block, Reader }
import ./landmarks { Landmarks }
import ./report { Tally }
import ./search { Match, Query }
import ./sieve

// Returns the tally of all the block's matches. It passes `list` those that are tighter than
// `to_beat`, in the order they were played, but may not call it if there are none.
pub fn find(source: Block, query: Query, to_beat: (Int, Int)?, list: fn(Reader, [Match])) -> Tally {
  // The sieve's carries don't go from one window to the next.
  if source.possessions.has_long_possession {
    places = Landmarks.locate(source, query.wanted, query.ruled_out)
    reader = source.reader()
    findings = search.find(reader, places, query, search.find_ends(reader, places, query))
    list_tighter(reader, findings.matches, to_beat, list)
    return Tally.of_findings(findings)
  }

  // No stretch has fewer events than are wanted, so one that has just those can't be beaten on a
  // tie.
  listed_ticks = to_beat.map(((ticks, steps)) => ticks - Int(steps < query.wanted.size))
  sifted = sieve.sift(source, query, listed_ticks) else return Tally {}
  lead_count = sifted.leads.total()
  if lead_count > 0 {
    reader = source.reader(is_busy: lead_count > source.window_count() / 8)
    findings = search.find(reader, sifted.places, query, sifted.leads)
    list_tighter(reader, findings.matches, to_beat, list)
  }

  sifted.matched
}

fn list_tighter(reader: Reader, matches: [Match], to_beat: (Int, Int)?, list: fn(Reader, [Match])) {
  bar = to_beat else return list(reader, matches)
  list(reader, matches.filter(found => found.stretch.looseness() < bar))
}
