#!/usr/bin/env python3
"""Times an analyst's run on 100 full seasons, and checks that all the programs print the same.

    slow/load.py [-v] PROGRAM...

It needs about 2 GB in the temporary folder. With -v, it prints each command's time.
"""
import hashlib
import os
import subprocess
import sys
import tempfile
import time

TIGHTEST = """\
timeout lob
timeout lob --within 6s --without turnover --top 25
steal lob made-two --top 20
double-team pump-fake --within 5s --without foul
timeout screen pop --top 50
post-up double-team corner-pass made-three --top 30
isolation double-team turnover --within 6s --without foul --top 40
steal screen drive corner-pass --within 8s --without switch
offensive-rebound pump-fake foul --top 100
timeout inbound handoff cut lob --top 15
screen switch isolation drive --within 7s --without pass --without foul --top 60
entry-pass post-up made-two --within 5s --without double-team --top 20
screen drive corner-pass
screen drive corner-pass --within 4.5s --without switch --top 100
screen roll lob --top 50
screen pop pass missed-three --within 6s --without dribble --without drive --top 25
handoff drive made-two --top 75
cut entry-pass --within 3s --without dribble
drive foul made-free-throw made-free-throw --top 30
defensive-rebound pass drive made-two --within 9s --without screen --top 50
missed-three offensive-rebound made-three --top 20
dribble screen roll pass made-three --top 40
inbound dribble screen drive made-two --within 12s --without pass --without switch --top 100
drive corner-pass made-three --within 3s --without pump-fake --top 10
screen drive --top 100
screen drive --within 3s --without switch --without roll --top 50
dribble drive --top 20
pass made-three --within 2s --without dribble --top 80
dribble pass screen --top 30
pass screen drive --within 5s --without dribble --top 60
inbound pass --top 10
dribble pass --within 4s --without screen --top 100
pass pass
pass pass --within 3s --without dribble --top 100
pass pass pass --top 50
pass dribble pass dribble pass --within 9s --without screen --without foul --top 25
"""

EVERY_MATCH = """\
screen drive corner-pass --all
screen drive --within 4s --without switch --all
pass pass --all
drive made-two --all
"""

GROUPS = {
    "make": ["make league --seasons 100"],
    "tightest": [f"find league {query}" for query in TIGHTEST.splitlines()],
    "all": [f"find league {query}" for query in EVERY_MATCH.splitlines()],
}


def run(program, command, folder):
    """Returns the seconds that a command took, and a digest of what it printed."""
    path = os.path.join(folder, "printed")
    with open(path, "wb") as printed:
        start = time.perf_counter()
        subprocess.run([program, *command.split()], cwd=folder, stdout=printed, check=True)
        seconds = time.perf_counter() - start

    with open(path, "rb") as printed:
        digest = hashlib.file_digest(printed, "sha1").digest()
    os.remove(path)
    return seconds, digest


digests = {}
for name in (argument for argument in sys.argv[1:] if argument != "-v"):
    totals = dict.fromkeys(GROUPS, 0.0)
    with tempfile.TemporaryDirectory() as temporary:
        for group, commands in GROUPS.items():
            for each_command in commands:
                took, answer = run(os.path.abspath(name), each_command, temporary)
                assert digests.setdefault(each_command, answer) == answer, each_command
                totals[group] += took
                if "-v" in sys.argv:
                    print(f"{took * 1000:8.1f} ms  {each_command}")

    parts = ", ".join(f"{group} {took:.2f} s" for group, took in totals.items())
    print(f"{name}: {sum(totals.values()):.2f} s ({parts})")
