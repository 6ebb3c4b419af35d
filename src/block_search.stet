// Searches one block: the sieve counts its matches, and the search finds those that are listed.
part proofs/block_search

import ./block { Block, Reader }
import ./landmarks { Landmarks, Scores, marks_any, marks_each, visits_possession }
import ./matching {
  Query, are_ends, is_match, is_within, matched_count, matched_points, events_after_first,
}
import ./search { Findings, Looseness, Match, are_in_order, is_right, lists_matches }
import ./sieve { Sifted }
import ./tally { Tally }
import ./windows { Marks, Windows }

// The tally of all a block's matches, and those that are to be listed. There may be no reader if
// none are.
pub data Outcome { tally: Tally = Tally {}, listed: List<Match> = [], reader: Reader? = none }

// It has each possession with a match, and that possession's points, just once.
pub spec fn is_tally_of(tally: Tally, source: Block, query: Query) -> Bool {
  tally.possessions == matched_count(source, query, source.possessions.count)
    and tally.points == matched_points(source, query, source.possessions.count)
}

// The stretch took less time than the bar, or as long and fewer events.
pub spec fn beats(source: Block, first: Int, last: Int, bar: Looseness?) -> Bool {
  (ticks, events) = bar else return true
  own = source.tick_of(last) - source.tick_of(first)
  own < ticks or (own == ticks and events_after_first(first, last) < events)
}

// They're the tightest match of each possession that has one which beats the bar, in order.
pub spec fn is_list_of(listed: [Match], source: Block, query: Query, bar: Looseness?) -> Bool {
  are_in_order(listed)
    and (every found in listed {
      is_right(found, source, query) and beats(source, found.stretch.first, found.stretch.last, bar)
    })
    and every last in 0..source.slot_count() {
      every first in 0..last + 1 {
        if is_match(source, query, first, last) and beats(source, first, last, bar) {
          any found in listed {
            source.possession_of(found.stretch.last) == source.possession_of(last)
          }
        }
      }
    }
}

// Lists the matches that are tighter than `to_beat`, in the order they were played.
pub fn find(source: Block, query: Query, to_beat: Looseness?) -> Outcome {
  claim is_tally_of(result.tally, source, query)
  claim is_list_of(result.listed, source, query, to_beat)
  claim if result.reader is some(reader) {
    identical(reader.block, source)
  } else {
    result.listed.is_empty()
  }

  listed_ticks = longest_listed(source, query, to_beat)

  // The sieve's carries don't go from one window to the next, and it lets a cursor land on any of a
  // step's choices, even one that's ruled out. The command refuses such a clash as a likely slip.
  // It's still searched rightly here, so that the claims above hold whatever a caller checks.
  has_clash = matching.first_clash(query.wanted, query.ruled_out) is not none
  if source.possessions.has_long_possession or has_clash {
    places = Landmarks.locate(source, query)
    reader = source.reader()
    findings =
      search.find(reader, places, query, search.find_ends(reader, places, query), proof_only(none))
    proof search.matches_add_up(findings.matches, source, query)
    tally = Tally.of_findings(findings)
    return Outcome {
      tally,
      listed: tighter(findings, source, query, to_beat, proof_only(none)),
      reader,
    }
  }

  sifted = sieve.sift(source, query, listed_ticks) else {
    proof search.matches_add_up([], source, query)
    return Outcome {}
  }

  Sifted { wanted, ruled_out, ends, leads, visited } = take sifted
  lead_count = leads.total()
  if lead_count == 0 {
    proof no_lead_beats(leads, source, query, to_beat, listed_ticks)
    return Outcome { tally: sieve.tally(source, proof_only(query), ends, visited) }
  }

  limit: ProofOnly<Int?> = proof_only(listed_ticks)
  places = around_leads(source, query, limit, leads, visited, wanted, ruled_out)
  reader = source.reader(is_busy: lead_count > source.window_count() / 8)
  findings = search.find(reader, places, query, leads, limit)
  proof if to_beat is none { search.matches_add_up(findings.matches, source, query) }
  tally = if to_beat is none {
    Tally.of_findings(findings)
  } else {
    sieve.tally(source, proof_only(query), ends, visited)
  }

  Outcome { tally, listed: tighter(findings, source, query, to_beat, limit), reader }
}

// Returns the most ticks that a listed match can take. No stretch has fewer events than the query
// has steps, so one that has just those can't be beaten on a tie.
fn longest_listed(_source: Block, query: Query, to_beat: Looseness?) -> Int? {
  claim lets_through(result, _source, query, to_beat) and (result is none) == (to_beat is none)

  proof each_step_takes_an_event(_source, query)
  (ticks, events) = try to_beat
  ticks - Int(events < query.wanted.size)
}

// Adds the scores to what the sieve located, in just the windows that have a lead.
fn around_leads(
  source: Block,
  _query: Query,
  limit: ProofOnly<Int?>,
  leads: Marks,
  visited: Windows,
  take wanted: List<Marks>,
  take ruled_out: Marks,
) -> Landmarks {
  proved require not source.possessions.has_long_possession
    and are_ends(source, _query, limit, leads)
  proved require sieve.visits_matches(visited, source, _query)
  proved require marks_each(wanted, source, _query.wanted, visited)
    and marks_any(ruled_out, source, _query.ruled_out, visited)
  claim result.are_right(source, _query)
  claim every last in 0..64 * leads.words.size {
    if leads.has(last) { visits_possession(result.visited, source, last) }
  }

  var with_leads = copy visited
  with_leads.narrow(leads)
  proof lead_possessions_are_visited(leads, with_leads, source, _query, limit)
  scores = Scores.locate(source, with_leads)
  Landmarks { visited: with_leads, wanted, ruled_out, scores }
}

fn tighter(
  take findings: Findings,
  _source: Block,
  _query: Query,
  to_beat: Looseness?,
  limit: ProofOnly<Int?>,
) -> List<Match> {
  proved require lists_matches(findings.matches, _source, _query, limit)
    and lets_through(limit, _source, _query, to_beat)
  claim is_list_of(result, _source, _query, to_beat)

  matches = findings.into_matches()
  bar = to_beat else return matches
  prove every found in matches {
    (found.stretch.looseness() < bar)
      == beats(_source, found.stretch.first, found.stretch.last, bar)
  }

  matches.filter(found => found.stretch.looseness() < bar)
}
