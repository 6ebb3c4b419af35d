# Notes

## Open questions about the spec
- **Which points did a stretch produce?** It's taken to be all the points of its possession, including any that were scored before the stretch began.
- **What is "tightest"?** It's taken to be the least time on the clock, then the fewest events, then the earliest. A possession that matches several times is listed once, with its tightest stretch.
- **How much may a search pass over "without scanning"?** It's taken to mean that the wavelet tree locates the actions, and that the events between them aren't looked at to find a match. Leaps are made for a word of 64 events at a time, and only in words where a match is still possible. While that's over a third of a block's words, as with `pass pass`, it takes them all in turn. Every byte is still read for its checksum, because of rule 7.
- **Should files in the earlier formats still open?** They do, but they don't say which block belongs where. If a whole block of a v2 file, or a whole season of a v1 file, was replaced by another that fits before the file was opened, the totals are wrong, against rule 7. Running `make` again with the same options gives a file that's safe from that.
- **Should a missed free throw after a basket be rebounded?** The other team inbounds instead, though it rebounds the missed second of two. Changing that would change the events that every seed gives.
- **Where do the events come from?** The command makes them up from a seed. It doesn't import any.

## Rules that must always hold
1. A match never crosses from one possession into another.
2. A match never takes longer than the time limit that I asked for.
3. An action that I've ruled out never appears inside a match.
4. Each possession's points are counted only once.
5. Every possession that has my actions in order, within those rules, is found, and no other is.
6. The stretch that I'm shown is the tightest one in its possession.
7. A damaged file is refused, and never gives me wrong totals.

## Other rules
- Matches that are equally tight are listed in the order they were played.
- An action that's named twice has to happen twice.
- A match may take exactly as long as the limit. Time is kept in tenths of a second, and a limit between two tenths is rounded down.
- Points per possession are rounded to the nearest hundredth, and a half goes up.
- A ruled-out action may come before or after the stretch, even on the same tick.
- A query that both wants an action and rules it out is refused.
- An offensive rebound, a foul and its free throws stay in the same possession. A quarter's end ends one, and no game goes to overtime.
- Seasons, games and possessions are numbered from 1. Games and possessions start again each season.
- `find --all` checks each season before it prints any of it. If a later season is damaged, the earlier rows have been printed, but no totals are.
- Damage to the list of blocks at the end of a file is reported as the file being cut short or added to, and nothing is printed.
- If FILE is overwritten in place during a search, as by `cp`, the search gives the answer for the file that it opened, or reports damage. `make` replaces FILE without disturbing a search.
- `make` only writes the newest format, v3, which earlier builds refuse.
- An interrupted `make` leaves a hidden, partly written file beside FILE, until the next `make` of that FILE.
- FILE is read out of order, so it can't be a pipe.
