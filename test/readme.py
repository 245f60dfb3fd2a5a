#!/usr/bin/env python3
"""Runs README.md's example as it's written, and then again so that it's refused, or fails."""
import json
import os
import re
import shutil
import subprocess

from support import PROGRAM, PROJECT, read_file

readme = read_file(os.path.join(PROJECT, "README.md"))
job, shown = re.findall(r"```json\n(.*?)```", readme, re.S)
prepare, master, show = re.findall(r"```sh\n(.*?)```", readme, re.S)
assert job == read_file(os.path.join(PROJECT, "example", "job.json"))


def run(commands):
    ran = subprocess.run(["sh", "-ec", commands], capture_output=True, text=True, timeout=50)
    return ran.returncode, ran.stdout + ran.stderr


# This is what a fresh checkout has after `stet build`.
shutil.copytree(os.path.join(PROJECT, "example"), "example", ignore=shutil.ignore_patterns("*.wav"))
os.mkdir("tmp")
os.symlink(PROGRAM, "tmp/main")

assert run(prepare.removeprefix("stet build\n")) == (0, "")
assert run(master) == (0, "")
assert run(show) == (0, shown)
pieces = json.loads(shown)["pieces"]
assert len(pieces) == 5 and all(os.path.isfile(piece["file"]) for piece in pieces)

assert run(master)[0] == 2
assert run(show) == (0, shown), "a run that was refused lost the list"

shutil.move("tmp/pieces/ep12", "kept")
os.remove("example/ad.wav")
assert run(master)[0] == 1
assert run(show) == (0, shown), "a run that failed lost the list"
