// Searches one block: the sieve counts its matches, and the search finds those that are listed.
import ./block { Block, Reader }
import ./landmarks { Landmarks, Scores }
import ./matching { Query }
import ./report { Tally }
import ./search { Looseness, Match }
import ./sieve { Sifted }

// Returns the tally of all the block's matches. It passes `list` those that are tighter than
// `to_beat`, in the order they were played, but may not call it if there are none.
pub fn find(source: Block, query: Query, to_beat: Looseness?, list: fn(Reader, [Match])) -> Tally {
  // The sieve's carries don't go from one window to the next.
  if source.possessions.has_long_possession {
    places = Landmarks.locate(source, query)
    reader = source.reader()
    findings = search.find(reader, places, query, search.find_ends(reader, places, query))
    list_tighter(reader, findings.matches, to_beat, list)
    return Tally.of_findings(findings)
  }

  // No stretch has fewer events than are wanted, so one that has just those can't be beaten on a
  // tie.
  listed_ticks = to_beat.map(((ticks, steps)) => ticks - Int(steps < query.wanted.size))
  sifted = sieve.sift(source, query, listed_ticks) else return Tally {}
  Sifted { wanted, ruled_out, ends, leads, visited } = take sifted

  var listed = Tally {}
  lead_count = leads.total()
  if lead_count > 0 {
    var with_leads = copy visited
    with_leads.narrow(leads)
    scores = Scores.locate(source, with_leads)
    places = Landmarks { visited: with_leads, wanted, ruled_out, scores }
    reader = source.reader(is_busy: lead_count > source.window_count() / 8)
    findings = search.find(reader, places, query, leads)
    list_tighter(reader, findings.matches, to_beat, list)
    listed = Tally.of_findings(findings)
  }

  if to_beat is none { listed } else { sieve.tally(source, proof_only(query), ends, visited) }
}

fn list_tighter(reader: Reader, matches: [Match], to_beat: Looseness?, list: fn(Reader, [Match])) {
  bar = to_beat else return list(reader, matches)
  list(reader, matches.filter(found => found.stretch.looseness() < bar))
}
