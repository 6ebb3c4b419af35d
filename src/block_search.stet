// Searches one block: the sieve counts its matches, and the search finds those that are listed.
import ./block { Block, Reader }
import ./landmarks { Landmarks, Scores, is_narrower, marks_any, marks_each, visits_possession }
import ./matching { Query, are_ends, latest_start }
import ./report { Tally }
import ./search { Looseness, Match }
import ./sieve { Sifted }
import ./windows { Marks, Windows }

// Returns the tally of all the block's matches. It passes `list` those that are tighter than
// `to_beat`, in the order they were played, but may not call it if there are none.
pub fn find(source: Block, query: Query, to_beat: Looseness?, list: fn(Reader, [Match])) -> Tally {
  // The sieve's carries don't go from one window to the next.
  if source.possessions.has_long_possession {
    places = Landmarks.locate(source, query)
    reader = source.reader()
    findings =
      search.find(reader, places, query, search.find_ends(reader, places, query), proof_only(none))
    list_tighter(reader, findings.matches, to_beat, list)
    return Tally.of_findings(findings)
  }

  // No stretch has fewer events than are wanted, so one that has just those can't be beaten on a
  // tie.
  listed_ticks = to_beat.map(((ticks, steps)) => ticks - Int(steps < query.wanted.size))
  sifted = sieve.sift(source, query, listed_ticks) else return Tally {}
  Sifted { wanted, ruled_out, ends, leads, visited } = take sifted

  var listed = Tally {}
  lead_count = leads.total()
  if lead_count > 0 {
    places =
      around_leads(source, query, proof_only(listed_ticks), leads, visited, wanted, ruled_out)
    reader = source.reader(is_busy: lead_count > source.window_count() / 8)
    findings = search.find(reader, places, query, leads, proof_only(listed_ticks))
    list_tighter(reader, findings.matches, to_beat, list)
    listed = Tally.of_findings(findings)
  }

  if to_beat is none { listed } else { sieve.tally(source, proof_only(query), ends, visited) }
}

// Adds the scores to what the sieve located, in just the windows that have a lead.
fn around_leads(
  source: Block,
  _query: Query,
  limit: ProofOnly<Int?>,
  leads: Marks,
  visited: Windows,
  take wanted: List<Marks>,
  take ruled_out: Marks,
) -> Landmarks {
  proved require not source.possessions.has_long_possession
    and are_ends(source, _query, limit, leads)
  proved require sieve.visits_matches(visited, source, _query)
  proved require marks_each(wanted, source, _query.wanted, visited)
    and marks_any(ruled_out, source, _query.ruled_out, visited)
  claim result.are_right(source, _query)
  claim every last in 0..64 * leads.words.size {
    if leads.has(last) { visits_possession(result.visited, source, last) }
  }

  var with_leads = copy visited
  with_leads.narrow(leads)
  prove is_narrower(with_leads, visited, source)
  prove every last in 0..64 * leads.words.size {
    every other in 0..source.slot_count() {
      if leads.has(last)
          and source.has_event(other)
          and source.possession_of(other) == source.possession_of(last) {
        with_leads.visits(other / 64)
      }
    }
  } by {
    matching.matches_make_sense(source, _query, latest_start(source, _query.wanted, last), last)
    matching.short_possessions_fit(source, min(other, last), max(other, last))
  }

  scores = Scores.locate(source, with_leads)
  Landmarks { visited: with_leads, wanted, ruled_out, scores }
}

fn list_tighter(reader: Reader, matches: [Match], to_beat: Looseness?, list: fn(Reader, [Match])) {
  bar = to_beat else return list(reader, matches)
  list(reader, matches.filter(found => found.stretch.looseness() < bar))
}
