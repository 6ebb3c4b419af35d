# Notes

## Rules that must always hold
1. A match never crosses from one possession into another.
2. A match never takes longer than the time limit that I asked for.
3. An action that I've ruled out never appears inside a match.
4. Each possession's points are counted only once.
5. Every possession that has my steps in order, within those rules, is found, and no other is. So a search with choices finds just the possessions that its separate searches find.
6. The stretch that I'm shown is the tightest one in its possession.
7. A damaged file is refused, and never gives me wrong totals. The one accepted limit is in the earlier formats, which don't say which block belongs where: they can't show that a whole block of a v2 file, or a whole season of a v1 file, was replaced by another that fits before the file was opened.
8. What I import is what I get back: every event, once and in order, with its own game, quarter, clock, team and action, in its own possession.
9. An import that's refused or interrupted leaves FILE as it was.
10. With `--team`, no other team's possession is listed or counted, and the teams' possessions and points add up to those of the same search without it.
11. No command replaces a FILE that isn't a file of seasons.
12. No value that I give for an option is silently dropped.
13. A command whose output couldn't be written never exits with 0.

## Other rules
### Searching
- Of two stretches that take the same time, the tighter has fewer events, or else is the earlier. Equally tight matches of different possessions are listed in the order they were played.
- A match may take exactly as long as the limit. Time is kept in tenths of a second, and a limit between two tenths is rounded down.
- A ruled-out action may come before or after the stretch, even on the same tick.
- In a printed stretch, each step takes the first event that meets it.
- Points per possession are rounded to the nearest hundredth, and a half goes up.
- Seasons are numbered from 1, and so are each season's possessions and made-up games.
- "Without scanning" means that the wavelet tree locates the actions, and that the events between them aren't looked at to find a match. Leaps are made for a word of 64 events at a time, and only in words where a match is still possible. While that's over a third of a block's words, it takes them all in turn. Every byte is still read for its checksum, because of rule 7.

### Arguments and output
- A step's choices may come in any order, with no spaces, and none may be empty. Repeating one, as in `cut/cut`, changes nothing.
- On the command line, an action's name may have `_` in place of `-`. A team's name is compared exactly.
- An option that takes one value is refused the second time even if the value is the same. `--all` has no value to drop, so it may be repeated.
- That a team is nowhere in the file is only known once the whole file has been read, so damage is reported first.
- By the time that `make` or `import` prints its "Saved" line, FILE has been saved, and it stays so if that line is lost.
- Output that's lost gets a message. But a reader that closes the pipe early, as `head` does, ends the command quietly, with 141 in a shell.

### Made-up seasons
- An offensive rebound, a foul and its free throws stay in the same possession. A quarter's end ends one, and no game goes to overtime. After a missed free throw that follows a basket, the other team inbounds.

### CSVs
- A CSV may have quoted fields, CRLF, a byte-order mark and blank lines. One that has no events is refused.
- The game never goes down, nor the quarter within a game, and the clock never goes up within a quarter. Games and quarters may be skipped.
- Fields and column names are taken exactly as they're written, with no change of case and no spaces trimmed. An ignored column's name may be repeated.
- A row whose fields are all empty is skipped, even if they're quoted or it comes before the column names. It counts in line numbers. A field of spaces isn't empty.
- A game written `007` is game 7, and is shown as 7. A clock may be written `07:04`.
- A quote that's out of place or never closed, or a CR with no LF outside quotes, stops an import. Bytes that aren't UTF-8 don't, in `possession` or an ignored column.

### Files
- `make` writes the format v3, and `import` writes v4. Builds from before a format refuse it.
- A file of seasons is one that begins with `plays v1`, `plays v2`, `plays v3` or `plays v4`, and has a zero byte among the next eight, even if it's damaged. An empty file isn't one, and nor is a folder, a pipe or a device, even /dev/null.
- `import` checks FILE before it reads any CSV. Both `make` and `import` check it again once the new seasons have been written beside it. A file that another program puts there after that, while they're synced and renamed, is still replaced.
- An interrupted `make` or `import` leaves a hidden, partly written file beside FILE, until the next one of that FILE.
- `find --all` checks each season before it prints any of it. If a later season is damaged, the earlier rows have been printed, but no totals are.
- Damage to the list of blocks at the end of a file is reported as the file being cut short or added to, and nothing is printed.
- If FILE is overwritten in place during a search, as by `cp`, the search gives the answer for the file that it opened, or reports damage. `make` and `import` replace FILE without disturbing a search.
- FILE is read out of order, so it can't be a pipe.
