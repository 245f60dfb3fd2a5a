#!/usr/bin/env python3
"""Runs the built program with names that are taken, and has many runs race for one name."""
import json
import os
import subprocess

with open("job.json", "w") as file:
    file.write('{"sample_rate":1,"recording":{"file":"take.wav","samples":600}}')

# It notes that it was run, and a piece is the request that it was made from.
with open("helper", "w") as file:
    file.write(r"""#!/bin/sh
touch was-run
request=$(cat)
if [ "$1" = measure ]; then echo '{"loudness":-20,"peak":-9}'; exit; fi
output=${request##*'"output":"'}
samples=${request##*'"samples":'}
echo "$request" > "${output%%\"*}"
echo "{\"samples\":${samples%%,*}}"
""")
os.chmod("helper", 0o755)


def start(out, name, *options):
    command = [os.environ["PROGRAM"], "job.json", "--helper", "./helper", "--out", out]
    pipes = {"stdout": subprocess.PIPE, "stderr": subprocess.PIPE, "text": True}
    return subprocess.Popen([*command, "--name", name, *options], **pipes)


def finish(run):
    stdout, stderr = run.communicate(timeout=50)
    return run.returncode, stdout, stderr


def everything():
    return sorted((top, sorted(folders + files)) for top, folders, files in os.walk("."))


# Whatever has the name is left alone, and no link is followed.
os.makedirs("pieces/empty")
os.mkdir("elsewhere")
open("pieces/file", "w").close()
links = {"link-in": "empty", "link-out": "../elsewhere", "link-to-nothing": "nothing"}
for name, target in links.items():
    os.symlink(target, f"pieces/{name}")

before = everything()
for name in ["empty", "file", *links]:
    code, stdout, stderr = finish(start("pieces", name))
    assert (code, stdout) == (2, "") and "--name" in stderr, (name, code, stderr)
    assert everything() == before, name

# Each run has a gain of its own. They also race to make --out.
for attempt in range(10):
    out = f"race-{attempt}/pieces"
    runs = [start(out, "ep12", f"--loudness={-20 - i}") for i in range(8)]
    ended = sorted(map(finish, runs))
    assert [code for code, _, _ in ended] == [0] + [2] * 7, ended
    assert all("--name" in stderr for _, _, stderr in ended[1:]), ended
    pieces = json.loads(ended[0][1])["pieces"]
    files = [f"{out}/ep12/0-300.wav", f"{out}/ep12/300-600.wav"]
    assert [piece["file"] for piece in pieces] == files
    for piece in pieces:
        with open(piece["file"]) as file:
            assert json.load(file)["gain_db"] == piece["gain_db"], piece
