#!/usr/bin/env python3
"""Runs the built program, $PROGRAM, on full seasons, and compares find with a scan of show.

It then imports two million of those events with teams, and does the same for each of a few teams.
"""
import gc
import itertools
import os
import random
import subprocess
import sys
from pathlib import Path

# Millions of rows are kept, and none is in a cycle.
gc.disable()

POINTS = {"made-free-throw": 1, "made-two": 2, "made-three": 3}

# The steps, the limit in tenths of a second, and the actions that are ruled out.
QUERIES = [
    (["screen", "drive", "corner-pass"], None, []),
    (["screen", "drive", "corner-pass"], 45, ["switch", "pass"]),
    (["screen/pass", "drive/cut/pass", "made-two/made-three"], 60, ["switch"]),
    (["pass", "pass"], 30, ["dribble"]),
    (["timeout", "lob", "made-two"], None, []),
    (["foul", "made-free-throw", "made-free-throw"], 0, []),
]


def plays(*arguments):
    command = [os.environ["PROGRAM"], *arguments]
    return subprocess.run(command, check=True, stdout=subprocess.PIPE, text=True).stdout.splitlines()


def tenths(text):
    minutes, _, seconds = text.rpartition(":")
    return int(minutes or 0) * 600 + int(seconds.replace(".", ""))


def possessions_in(rows):
    """Returns each possession's number, its actions, and the time left at each, from show's rows."""
    possessions = []
    for number, group in itertools.groupby(rows, key=lambda row: row[0]):
        events = list(group)
        possessions.append((number, [row[-1] for row in events], [tenths(row[-2]) for row in events]))
    return possessions


def stretches(actions, clocks, wanted, limit, ruled_out):
    """Yields the shortest allowed stretch from each start, as (time, size, start)."""
    for first in (at for at, action in enumerate(actions) if action in wanted[0]):
        seen = 0
        for last in range(first, len(actions)):
            time = clocks[first] - clocks[last]
            if actions[last] in ruled_out or (limit is not None and time > limit):
                break
            seen += actions[last] in wanted[seen]
            if seen == len(wanted):
                yield time, last - first + 1, first
                break


def scan(possessions, query):
    steps, limit, ruled_out = query
    wanted = [step.split("/") for step in steps]
    for number, actions, clocks in possessions:
        best = min(stretches(actions, clocks, wanted, limit, ruled_out), default=None)
        if best:
            time, size, first = best
            points = sum(POINTS.get(action, 0) for action in actions)
            yield number, clocks[first], time, points, actions[first : first + size]


def arguments_of(query):
    wanted, limit, ruled_out = query
    arguments = wanted + [f"--without={action}" for action in ruled_out]
    if limit is not None:
        arguments.append(f"--within={limit * 100}ms")
    return arguments


def match_in(row):
    return row[1], tenths(row[4]), tenths(row[5]), int(row[6]), [cell.strip("()") for cell in row[7:]]


def rows_in(lines, team):
    """Returns the cells of find's rows, less the one that has to name the team, if there is one."""
    rows = [line.split() for line in lines[1:-4]]
    assert team is None or all(row.pop(2) == team for row in rows), team
    return rows


def figures(lines):
    """Returns how many possessions matched, how many were searched, and the matches' points."""
    cells = " ".join(lines[-3:]).replace(",", "").split()
    return int(cells[2]), int(cells[4]), int(cells[8]) if len(cells) > 5 else 0


def found_by(*steps):
    return {tuple(line.split()[:2]) for line in plays("find", "league", *steps, "--all")[1:-4]}


def imported_rows():
    """Returns two million rows of show, with teams, skipped games, overtimes and buzzer-beaters."""
    rng = random.Random(1)
    teams = [f"T{number}" for number in range(30)]
    rows, number, previous = [], 0, None
    for season in (1, 2):
        for line in plays("show", "league", str(season))[1:]:
            possession, game, quarter, clock, action = line.split()
            game = 1230 * 4 * (season - 1) + 4 * int(game)
            if not rows or rows[-1][2] != str(game):
                rivals = rng.sample(teams, 2)
            if (season, possession) != previous:
                number, previous = number + 1, (season, possession)
            if game % 7 == 0 and quarter == "4":
                quarter, clock = "9", clock if tenths(clock) < 3000 else "5:00.0"
            if tenths(clock) < 10:
                clock = "0:00.0"
            cells = [str(number), rivals[number % 2], str(game), quarter, clock, action]
            rows.append([sys.intern(cell) for cell in cells])
            if len(rows) == 2_000_000:
                return rows


def check_search(file, season, possessions, query, team=None):
    """Checks find against a scan of one season's possessions, and returns what --all printed."""
    arguments = ["find", file, *arguments_of(query), *(["--team", team] if team else [])]
    lines = plays(*arguments, "--all")
    rows = rows_in(lines, team)
    found = [match_in(row) for row in rows if row[0] == season]
    assert found and found == list(scan(possessions, query)), query

    assert len({(row[0], row[1]) for row in rows}) == len(rows), query
    assert lines[-3].startswith(f"Matching possessions: {len(rows):,} of "), query
    assert lines[-2] == f"Points they scored: {sum(int(row[6]) for row in rows):,}", query

    tightest = sorted(rows, key=lambda row: (tenths(row[5]), len(row)))[:10]
    top = plays(*arguments)
    assert rows_in(top, team) == tightest and top[-3:] == lines[-3:], query
    return lines


def check_made_up_searches():
    possessions = possessions_in(line.split() for line in plays("show", "league", "10")[1:])
    for query in QUERIES:
        check_search("league", "10", possessions, query)


def check_choices():
    """Some possessions match by several choices, so the separate searches' counts add up to more."""
    separate = [found_by("steal", move, shot) for move in ("drive", "cut") for shot in ("made-two", "missed-two")]
    together = found_by("steal", "drive/cut", "made-two/missed-two")
    assert together == set().union(*separate) and len(together) < sum(map(len, separate))


def check_import(rows):
    """Saves the rows as own.csv, and imports that as the file own."""
    with open("own.csv", "w") as csv:
        csv.write("possession,team,game,quarter,clock,action\n" + "".join(",".join(row) + "\n" for row in rows))

    saved = f"Saved 1 season, with {int(rows[-1][0]):,} possessions and 2,000,000 events."
    assert plays("import", "own", "own.csv") == [saved]
    assert all(line.split() == row for line, row in zip(plays("show", "own", "1")[1:], rows, strict=True))


def check_team_searches(rows):
    for team, query in zip(["T0", "T13", "T7", "T29"], QUERIES):
        possessions = possessions_in(row for row in rows if row[1] == team)
        lines = check_search("own", "1", possessions, query, team)
        assert all(line.split()[0] == "1" for line in lines[1:-4]), query
        assert figures(lines)[1] == len(possessions), query

        points = sum(POINTS.get(action, 0) for _, actions, _ in possessions for action in actions)
        usual = (200 * points + len(possessions)) // (2 * len(possessions))
        assert lines[-1].endswith(f"against {usual // 100}.{usual % 100:02} for all {team} possessions"), query


def check_teams_add_up():
    for query in QUERIES:
        search = ["find", "own", *arguments_of(query), "--top=0"]
        by_team = [figures(plays(*search, f"--team=T{number}")) for number in range(30)]
        assert tuple(map(sum, zip(*by_team))) == figures(plays(*search)), query


def check_killed_import():
    """The import is killed while it waits for more rows, by when it has written many blocks."""
    before = Path("own").read_bytes()
    command = [os.environ["PROGRAM"], "import", "own", "own.csv", "/dev/stdin"]
    with subprocess.Popen(command, stdin=subprocess.PIPE) as run:
        run.stdin.write(Path("own.csv").read_bytes()[:5_000_000])
        run.stdin.flush()
        run.kill()
    assert Path("own").read_bytes() == before


def main():
    plays("make", "league", "--seasons", "10")
    check_made_up_searches()
    check_choices()

    rows = imported_rows()
    check_import(rows)
    check_team_searches(rows)
    check_teams_add_up()
    check_killed_import()


main()
