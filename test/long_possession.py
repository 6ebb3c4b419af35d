#!/usr/bin/env python3
"""Runs the built program, $PROGRAM, on a season that's one possession of two million events."""
import os
import resource
import subprocess


def plays(*arguments):
    command = [os.environ["PROGRAM"], *arguments]
    return subprocess.run(command, check=True, stdout=subprocess.PIPE, text=True).stdout.splitlines()


def seconds_used():
    return resource.getrusage(resource.RUSAGE_CHILDREN).ru_utime


with open("long.csv", "w") as csv:
    csv.write("game,quarter,clock,possession,team,action\n1,1,12:00,a,A,steal\n")
    csv.write("1,1,6:00,a,A,pass\n" * 1_999_998)
    csv.write("1,1,0:00,a,A,made-two\n")

assert plays("import", "league", "long.csv") == ["Saved 1 season, with 1 possession and 2,000,000 events."]
importing = seconds_used()

assert plays("find", "league", "pass", "made-two")[1].split() == "1 1 A 1 1 6:00.0 360.0 2 pass made-two".split()
assert plays("find", "league", "pass", "steal") == ["Matching possessions: 0 of 1"]
assert plays("find", "league", "steal/pass", "made-two/lob") == plays("find", "league", "pass", "made-two")

# If each start made its own way to the end, these would take a hundred times as long as the import.
assert seconds_used() - importing < 10 * importing
