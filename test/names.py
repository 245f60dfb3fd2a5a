#!/usr/bin/env python3
"""Runs the built program with names that are taken, and has many runs race for one name."""
import json
import os

import support
from support import expect_failure, expect_success, finish, master, read_file, start

support.write_job(600)

# It notes that it was run, and a piece is the request that it was made from.
support.write_shell_helper(
    measure=f"touch was-run; {support.PRINT_LEVELS}",
    process='touch was-run; echo "$request" > "$output"',
)


def everything():
    return sorted((top, sorted(folders + files)) for top, folders, files in os.walk("."))


# Whatever has the name is left alone, and no link is followed.
os.makedirs("pieces/empty")
os.mkdir("elsewhere")
support.write_file("pieces/file", "")
links = {"link-in": "empty", "link-out": "../elsewhere", "link-to-nothing": "nothing"}
for name, target in links.items():
    os.symlink(target, f"pieces/{name}")

before = everything()
for name in ["empty", "file", *links]:
    expect_failure(master("--name", name), 2, "--name")
    assert everything() == before, name

# Each run has a gain of its own. They also race to make --out.
for attempt in range(10):
    out = f"race-{attempt}/pieces"
    runs = [start("--name", "ep12", f"--loudness={-20 - i}", out=out) for i in range(8)]
    winner, *losers = sorted(map(finish, runs), key=lambda ran: ran.returncode)
    for ran in losers:
        expect_failure(ran, 2, "--name")
    pieces = expect_success(winner)["pieces"]
    files = [f"{out}/ep12/0-300.wav", f"{out}/ep12/300-600.wav"]
    assert [piece["file"] for piece in pieces] == files
    for piece in pieces:
        assert json.loads(read_file(piece["file"]))["gain_db"] == piece["gain_db"], piece
