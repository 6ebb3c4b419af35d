# Reviews

## 2027-01-09, of commit 1fa4a94
**No bug was found.**

### What was tried
- 27,000 searches of 2,200 generated files, with `show` and `actions` on each, against a separate model in Python. Every output was the same. They had choices, every option, many ties, possessions and queries on either side of 63 events, up to 900 teams, overtimes, and 1 to 7 cores. So were 700 more under valgrind, which hides AVX-512.
- Some forty odd CSVs: byte-order marks, other encodings, stray quotes and CRs, line breaks in fields, empty rows, one CSV appended to itself, and a 50 MB field. Each was read rightly, or refused with its line.
- The edges of each option and number.
- Files of all four formats that were cut short, added to or had a flipped bit (v3 only by a flipped bit and a misplaced block). Files that were overwritten during a search, reached by a link, or given as their own CSV. Two `make`s at once, signals and failed writes during a save, and output that couldn't be written.
- Two-million-row seasons of eight awkward shapes, 100 full seasons, and 20,000 small ones. No search took more than 2.4 s.

### For the owner to decide
These are deliberate or unlikely, and aren't counted as bugs. The first could lose data.
1. **`make` replaces any file without asking.** `plays make games.csv` destroys the CSV and exits with 0, and it would replace imported seasons too. README.md says that it replaces FILE, but `import` refuses a FILE that isn't a file of seasons. Should `make`?
2. **A search with choices gives lower totals than the ticket's "added up".** On `make FILE --seasons 3`, `screen drive/cut made-two/made-three` gives 68,666 possessions and 154,948 points. The four separate searches add up to 71,925 and 162,442. This is NOTES.md's first open question. SPEC.md's "counted only once" supports the program.
3. **Two slips in the options give another search's answer, with no warning.** `--team BOS --team NYK` searches only NYK, though `--without` adds up when it's repeated. `screen --without cut drive` takes `drive` as a second step, and doesn't rule it out.
4. **Memory grows with the number of seasons if most possessions have over 63 events.** For two-million-row seasons whose possessions all have 64, `import` takes 6 MB for one and 69 MB for 100, and `find` takes 5 MB and 162 MB. Each season takes 25 MB on disk. README.md says that 100 seasons take `import` no more memory than one, and that an imported file is about a tenth larger than a made-up one. Real play-by-play is unlikely to look like this. With short possessions, 100 seasons took 7 MB.
5. **The accepted limit of the old formats is as README.md states it.** With the first season of test/league.v1 in place of its second, `find FILE screen` exits with 0 and gives 190 points, where the true file gives 164. A v2 file with one block copied over another also gave wrong totals. The same change to a v3 file was refused.

## 2027-01-09, of commit 5da4390
**No bug was found.** This review looked where the one above didn't, and that one's five points still stand.

### What was tried
- **Earlier builds, from the history.** Each made 100 full seasons, as v1, v2 and v3, and today's build gave the same output from all of them for nine commands. The older builds refuse the later formats.
- **The last build before choices** (c171c12). 400 random searches of an imported file, most with choices, found the same possessions and tightest stretches as that build's separate searches, in 1.5 million rows. In three runs of `slow/load.py`, the two builds printed the same and took about as long (rule 12).
- **60,000 generated CSVs, most of them then corrupted,** against a separate strict reader in Python. They had stray bytes, quotes and line breaks in any field, and some were cut short. Each was given back exactly by `show`, or was refused at the right line with FILE unchanged.
- **The made-up events themselves.** Three full seasons keep NOTES.md's rules on who gets the ball next, and keep the shot clock. They were also turned into CSVs and imported, and one was searched both ways, with the same rows.
- **Pipes and odd paths.** CSVs from standard input and a named pipe, input and output that stalled for two minutes, a non-blocking pipe, and `show` piped into `import`. FILE as a folder, a device, a dangling or looping link, a name that's 255 bytes or isn't UTF-8, and two files joined.
- **Limits and races.** 5,000 CSVs with 32 open files allowed, up to 256 cores, all 14 quarters of 9,999 games, and three imports of one FILE at once, one of them refused.
- **1,199 files, in all four formats, with a 4 KB page zeroed or misplaced.** `find --all` refused each, having printed just the rows of the seasons before the damaged one.

### For the owner to decide
These are unlikely or deliberate, and aren't counted as bugs.
1. **A CSV that begins with `plays v1` to `plays v4` is taken for a file of seasons.** If a.csv's first column is named `plays v2 notes`, forgetting FILE, as in `plays import a.csv b.csv`, destroys a.csv and exits with 0. That's the rule as the ticket gave it, but README.md says that forgetting FILE can't destroy a CSV.
2. **A CSV that's cut short inside its last field can still be imported.** With `team` last, a final row that begins a possession and is cut from `NYK` to `NY` makes a team NY. A CSV needn't end with a line break, so the program can't tell.
3. **A very large `--top` takes about 125 bytes a row.** `find FILE pass --top 99999999` on 100 seasons takes 2.1 GB. README.md says that the rows are kept in memory, but not how much that is.
4. **A query of very many steps is slow on a huge possession.** On one possession of two million `made-three`s, 10 steps of that action take 0.15 s, 100 take 2.4 s, and 1,000 take 55 s. Real play-by-play won't look like this.
