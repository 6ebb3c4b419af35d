#!/usr/bin/env python3
"""Runs the built program, $PROGRAM, on full seasons, and compares find with a scan of show."""
import itertools
import os
import subprocess

POINTS = {"made-free-throw": 1, "made-two": 2, "made-three": 3}

# The wanted actions, the limit in tenths of a second, and the actions that are ruled out.
QUERIES = [
    (["screen", "drive", "corner-pass"], None, []),
    (["screen", "drive", "corner-pass"], 45, ["switch", "pass"]),
    (["pass", "pass"], 30, ["dribble"]),
    (["timeout", "lob", "made-two"], None, []),
    (["foul", "made-free-throw", "made-free-throw"], 0, []),
]


def plays(*arguments):
    command = [os.environ["PROGRAM"], *arguments]
    return subprocess.run(command, check=True, stdout=subprocess.PIPE, text=True).stdout.splitlines()


def tenths(text):
    minutes, _, seconds = text.rpartition(":")
    return int(minutes or 0) * 600 + int(seconds.replace(".", ""))


def read_possessions(season):
    """Returns each possession's number, its actions, and the time that was left at each."""
    rows = (line.split() for line in plays("show", "league", season)[1:])
    possessions = []
    for number, group in itertools.groupby(rows, key=lambda row: row[0]):
        events = list(group)
        possessions.append((number, [row[4] for row in events], [tenths(row[3]) for row in events]))
    return possessions


def stretches(actions, clocks, wanted, limit, ruled_out):
    """Yields the shortest allowed stretch from each start, as (time, size, start)."""
    for first in (at for at, action in enumerate(actions) if action == wanted[0]):
        seen = 0
        for last in range(first, len(actions)):
            time = clocks[first] - clocks[last]
            if actions[last] in ruled_out or (limit is not None and time > limit):
                break
            seen += actions[last] == wanted[seen]
            if seen == len(wanted):
                yield time, last - first + 1, first
                break


def scan(possessions, query):
    for number, actions, clocks in possessions:
        best = min(stretches(actions, clocks, *query), default=None)
        if best:
            time, size, first = best
            points = sum(POINTS.get(action, 0) for action in actions)
            yield number, clocks[first], time, points, actions[first : first + size]


def check(possessions, season, query):
    wanted, limit, ruled_out = query
    arguments = ["find", "league", *wanted] + [f"--without={action}" for action in ruled_out]
    if limit is not None:
        arguments.append(f"--within={limit * 100}ms")

    lines = plays(*arguments, "--all")
    rows = [line.split() for line in lines[1:-4]]
    found = [
        (row[1], tenths(row[4]), tenths(row[5]), int(row[6]), [cell.strip("()") for cell in row[7:]])
        for row in rows
        if row[0] == season
    ]
    assert found and found == list(scan(possessions, query)), query

    assert len({(row[0], row[1]) for row in rows}) == len(rows), query
    assert lines[-3].startswith(f"Matching possessions: {len(rows):,} of "), query
    assert lines[-2] == f"Points they scored: {sum(int(row[6]) for row in rows):,}", query

    tightest = sorted(rows, key=lambda row: (tenths(row[5]), len(row)))[:10]
    top = plays(*arguments)
    assert [line.split() for line in top[1:-4]] == tightest and top[-3:] == lines[-3:], query


plays("make", "league", "--seasons", "10")
last_season = read_possessions("10")
for each_query in QUERIES:
    check(last_season, "10", each_query)
