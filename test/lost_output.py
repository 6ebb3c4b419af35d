#!/usr/bin/env python3
"""Runs each command of the built program, $PROGRAM, with output that can't be written or isn't read."""
import filecmp
import os
import resource
import signal
import subprocess
import time

PROGRAM = os.environ["PROGRAM"]

# The runtime stops a program that has lost 64 MB. `show league 1` prints more than that, and each
# command on `long` does so for just one possession.
LARGE = ["show league 1", "show long 1", "find long steal made-two", "find long steal made-two --all"]
SMALL = [
    "make made --games 1",
    "import imported short.csv",
    "find league pass pass",
    "find league pass pass --top 0",
    "find league pass pass --top 5000",
    "find league pass pass --all",
    "find short lob --all",
    "show league 1 1",
    "show short 1",
    "actions league",
    "--help",
    "find --help",
]


def run(command, **streams):
    done = subprocess.run([PROGRAM, *command.split()], stderr=subprocess.PIPE, text=True, **streams)
    return done.returncode, done.stderr


def printed_by(command):
    return subprocess.run([PROGRAM, *command.split()], check=True, stdout=subprocess.PIPE).stdout


def expect_lost(command, **streams):
    code, message = run(command, **streams)
    assert code == 1, (command, code, message)
    assert message.startswith('plays: "standard output": ') and message.count("\n") == 1, (command, message)


def limit_files(size):
    signal.signal(signal.SIGXFSZ, signal.SIG_IGN)
    resource.setrlimit(resource.RLIMIT_FSIZE, (size, size))


START = "game,quarter,clock,possession,team,action\n1,1,12:00,a,A,steal\n"
with open("short.csv", "w") as csv:
    csv.write(START)
with open("long.csv", "w") as csv:
    csv.write(START + "1,1,6:00,a,A,offensive-rebound\n" * 3_500_000 + "1,1,0:00,a,A,made-two\n")

for setup in ["make league --seasons 2", "import short short.csv", "import long long.csv", "make game --games 1"]:
    printed_by(setup)

with open("/dev/full", "w") as full:
    for each_command in SMALL + LARGE:
        expect_lost(each_command, stdout=full)

# Only the "Saved" lines were lost.
assert filecmp.cmp("made", "game", shallow=False) and filecmp.cmp("imported", "short", shallow=False)

for each_command in SMALL:
    expect_lost(each_command, preexec_fn=lambda: os.close(1))

# The room runs out partway, or at the very last byte.
for each_command in SMALL[2:]:
    whole = printed_by(each_command)
    for room in (len(whole) // 2, len(whole) - 1):
        with open("out", "wb") as out:
            expect_lost(each_command, stdout=out, preexec_fn=lambda: limit_files(room))
        with open("out", "rb") as out:
            assert out.read() == whole[:room], each_command

# A reader that has gone ends the command quietly, even if SIGPIPE is ignored, as Python has it.
reading, writing = os.pipe()
os.close(reading)
for each_command in SMALL + LARGE:
    assert run(each_command, stdout=writing) == (-signal.SIGPIPE, ""), each_command
    assert run(each_command, stdout=writing, restore_signals=False) == (141, ""), each_command

# One that's only slow loses nothing, even if its pipe doesn't block.
reading, writing = os.pipe()
os.set_blocking(writing, False)
with subprocess.Popen([PROGRAM, *"find league pass pass --all".split()], stdout=writing) as search:
    os.close(writing)
    time.sleep(3)
    with open(reading, "rb") as pipe:
        assert pipe.read() == printed_by("find league pass pass --all")
assert search.returncode == 0
