#!/usr/bin/env python3
"""Runs the built program, $PROGRAM, on full seasons, and compares find with a scan of show.

It then imports two million of those events with teams, and does the same for each of a few teams.
"""
import gc
import itertools
import os
import random
import subprocess
import sys

# Millions of rows are kept, and none is in a cycle.
gc.disable()

POINTS = {"made-free-throw": 1, "made-two": 2, "made-three": 3}

# The steps, the limit in tenths of a second, and the actions that are ruled out.
QUERIES = [
    (["screen", "drive", "corner-pass"], None, []),
    (["screen", "drive", "corner-pass"], 45, ["switch", "pass"]),
    (["screen/pass", "drive/cut/pass", "made-two/made-three"], 60, ["switch"]),
    (["pass", "pass"], 30, ["dribble"]),
    (["timeout", "lob", "made-two"], None, []),
    (["foul", "made-free-throw", "made-free-throw"], 0, []),
]


def plays(*arguments):
    command = [os.environ["PROGRAM"], *arguments]
    return subprocess.run(command, check=True, stdout=subprocess.PIPE, text=True).stdout.splitlines()


def tenths(text):
    minutes, _, seconds = text.rpartition(":")
    return int(minutes or 0) * 600 + int(seconds.replace(".", ""))


def read_possessions(season):
    """Returns each possession's number, its actions, and the time that was left at each."""
    rows = (line.split() for line in plays("show", "league", season)[1:])
    possessions = []
    for number, group in itertools.groupby(rows, key=lambda row: row[0]):
        events = list(group)
        possessions.append((number, [row[4] for row in events], [tenths(row[3]) for row in events]))
    return possessions


def stretches(actions, clocks, wanted, limit, ruled_out):
    """Yields the shortest allowed stretch from each start, as (time, size, start)."""
    for first in (at for at, action in enumerate(actions) if action in wanted[0]):
        seen = 0
        for last in range(first, len(actions)):
            time = clocks[first] - clocks[last]
            if actions[last] in ruled_out or (limit is not None and time > limit):
                break
            seen += actions[last] in wanted[seen]
            if seen == len(wanted):
                yield time, last - first + 1, first
                break


def scan(possessions, query):
    steps, limit, ruled_out = query
    wanted = [step.split("/") for step in steps]
    for number, actions, clocks in possessions:
        best = min(stretches(actions, clocks, wanted, limit, ruled_out), default=None)
        if best:
            time, size, first = best
            points = sum(POINTS.get(action, 0) for action in actions)
            yield number, clocks[first], time, points, actions[first : first + size]


def arguments_of(query):
    wanted, limit, ruled_out = query
    arguments = wanted + [f"--without={action}" for action in ruled_out]
    if limit is not None:
        arguments.append(f"--within={limit * 100}ms")
    return arguments


def match_in(row):
    return row[1], tenths(row[4]), tenths(row[5]), int(row[6]), [cell.strip("()") for cell in row[7:]]


def check(possessions, season, query):
    arguments = ["find", "league", *arguments_of(query)]
    lines = plays(*arguments, "--all")
    rows = [line.split() for line in lines[1:-4]]
    found = [match_in(row) for row in rows if row[0] == season]
    assert found and found == list(scan(possessions, query)), query

    assert len({(row[0], row[1]) for row in rows}) == len(rows), query
    assert lines[-3].startswith(f"Matching possessions: {len(rows):,} of "), query
    assert lines[-2] == f"Points they scored: {sum(int(row[6]) for row in rows):,}", query

    tightest = sorted(rows, key=lambda row: (tenths(row[5]), len(row)))[:10]
    top = plays(*arguments)
    assert [line.split() for line in top[1:-4]] == tightest and top[-3:] == lines[-3:], query


plays("make", "league", "--seasons", "10")
last_season = read_possessions("10")
for each_query in QUERIES:
    check(last_season, "10", each_query)
del last_season


def found_by(*steps):
    return {tuple(line.split()[:2]) for line in plays("find", "league", *steps, "--all")[1:-4]}


# Some possessions match by several choices, so the separate searches' counts add up to more.
separate = [found_by("steal", move, shot) for move in ("drive", "cut") for shot in ("made-two", "missed-two")]
together = found_by("steal", "drive/cut", "made-two/missed-two")
assert together == set().union(*separate) and len(together) < sum(map(len, separate))


def imported_rows():
    """Returns two million rows of show, with teams, skipped games, overtimes and buzzer-beaters."""
    rng = random.Random(1)
    teams = [f"T{number}" for number in range(30)]
    rows, number, previous = [], 0, None
    for season in (1, 2):
        for line in plays("show", "league", str(season))[1:]:
            possession, game, quarter, clock, action = line.split()
            game = 1230 * 4 * (season - 1) + 4 * int(game)
            if not rows or rows[-1][2] != str(game):
                rivals = rng.sample(teams, 2)
            if (season, possession) != previous:
                number, previous = number + 1, (season, possession)
            if game % 7 == 0 and quarter == "4":
                quarter, clock = "9", clock if tenths(clock) < 3000 else "5:00.0"
            if tenths(clock) < 10:
                clock = "0:00.0"
            cells = [str(number), rivals[number % 2], str(game), quarter, clock, action]
            rows.append([sys.intern(cell) for cell in cells])
            if len(rows) == 2_000_000:
                return rows


def figures(lines):
    """Returns how many possessions matched, how many were searched, and the matches' points."""
    cells = " ".join(lines[-3:]).replace(",", "").split()
    return int(cells[2]), int(cells[4]), int(cells[8]) if len(cells) > 5 else 0


def check_team(rows, team, query):
    possessions = []
    for number, group in itertools.groupby((row for row in rows if row[1] == team), key=lambda row: row[0]):
        events = list(group)
        possessions.append((number, [row[5] for row in events], [tenths(row[4]) for row in events]))

    arguments = ["find", "own", *arguments_of(query), "--team", team]
    lines = plays(*arguments, "--all")
    listed = [line.split() for line in lines[1:-4]]
    assert all(row.pop(2) == team for row in listed), query
    expected = list(scan(possessions, query))
    assert expected and [match_in(row) for row in listed] == expected, query
    assert figures(lines) == (len(expected), len(possessions), sum(match[3] for match in expected)), query

    points = sum(POINTS.get(action, 0) for _, actions, _ in possessions for action in actions)
    usual = (200 * points + len(possessions)) // (2 * len(possessions))
    assert lines[-1].endswith(f"against {usual // 100}.{usual % 100:02} for all {team} possessions"), query

    top = plays(*arguments)
    tightest = sorted(listed, key=lambda row: (tenths(row[5]), len(row)))[:10]
    assert [line.split()[1] for line in top[1:-4]] == [row[1] for row in tightest], query
    assert top[-3:] == lines[-3:], query


own_rows = imported_rows()
text = "possession,team,game,quarter,clock,action\n" + "".join(",".join(row) + "\n" for row in own_rows)
with open("own.csv", "w") as csv:
    csv.write(text)

saved = f"Saved 1 season, with {int(own_rows[-1][0]):,} possessions and 2,000,000 events."
assert plays("import", "own", "own.csv") == [saved]
assert all(line.split() == row for line, row in zip(plays("show", "own", "1")[1:], own_rows, strict=True))

for each_team, each_query in zip(["T0", "T13", "T7", "T29"], QUERIES):
    check_team(own_rows, each_team, each_query)

for each_query in QUERIES:
    search = ["find", "own", *arguments_of(each_query), "--top=0"]
    by_team = [figures(plays(*search, f"--team=T{number}")) for number in range(30)]
    assert tuple(map(sum, zip(*by_team))) == figures(plays(*search)), each_query

# This import is killed while it waits for more rows, by when it has written many blocks.
with open("own", "rb") as file:
    before = file.read()
with subprocess.Popen([os.environ["PROGRAM"], "import", "own", "own.csv", "/dev/stdin"], stdin=subprocess.PIPE) as run:
    run.stdin.write(text[:5_000_000].encode())
    run.stdin.flush()
    run.kill()
with open("own", "rb") as file:
    assert file.read() == before
