# Reviews

## 2027-01-09, of commit 1fa4a94
**No bug was found.**

### What was tried
- 27,000 searches of 2,200 generated files, with `show` and `actions` on each, against a separate model in Python. Every output was the same. They had choices, every option, many ties, possessions and queries on either side of 63 events, up to 900 teams, overtimes, and 1 to 7 cores. So were 700 more under valgrind, which hides AVX-512.
- Some forty odd CSVs: byte-order marks, other encodings, stray quotes and CRs, line breaks in fields, empty rows, one CSV appended to itself, and a 50 MB field. Each was read rightly, or refused with its line.
- The edges of each option and number.
- Files of all four formats that were cut short, added to or had a flipped bit (v3 only by a flipped bit and a misplaced block). Files that were overwritten during a search, reached by a link, or given as their own CSV. Two `make`s at once, signals and failed writes during a save, and output that couldn't be written.
- Two-million-row seasons of eight awkward shapes, 100 full seasons, and 20,000 small ones. No search took more than 2.4 s.

### For the owner to decide
These are deliberate or unlikely, and aren't counted as bugs. The first could lose data.
1. **`make` replaces any file without asking.** `plays make games.csv` destroys the CSV and exits with 0, and it would replace imported seasons too. README.md says that it replaces FILE, but `import` refuses a FILE that isn't a file of seasons. Should `make`?
2. **A search with choices gives lower totals than the ticket's "added up".** On `make FILE --seasons 3`, `screen drive/cut made-two/made-three` gives 68,666 possessions and 154,948 points. The four separate searches add up to 71,925 and 162,442. This is NOTES.md's first open question. SPEC.md's "counted only once" supports the program.
3. **Two slips in the options give another search's answer, with no warning.** `--team BOS --team NYK` searches only NYK, though `--without` adds up when it's repeated. `screen --without cut drive` takes `drive` as a second step, and doesn't rule it out.
4. **Memory grows with the number of seasons if most possessions have over 63 events.** For two-million-row seasons whose possessions all have 64, `import` takes 6 MB for one and 69 MB for 100, and `find` takes 5 MB and 162 MB. Each season takes 25 MB on disk. README.md says that 100 seasons take `import` no more memory than one, and that an imported file is about a tenth larger than a made-up one. Real play-by-play is unlikely to look like this. With short possessions, 100 seasons took 7 MB.
5. **The accepted limit of the old formats is as README.md states it.** With the first season of test/league.v1 in place of its second, `find FILE screen` exits with 0 and gives 190 points, where the true file gives 164. A v2 file with one block copied over another also gave wrong totals. The same change to a v3 file was refused.
