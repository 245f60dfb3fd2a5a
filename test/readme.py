#!/usr/bin/env python3
"""Runs README.md's example as it's written, and then again so that it's refused, or fails."""
import json
import os
import re
import shutil
import subprocess
import wave

PROJECT = os.path.join(os.path.dirname(os.path.abspath(__file__)), "..")
with open(os.path.join(PROJECT, "README.md")) as file:
    readme = file.read()

job = re.search(r"```json\n(.*?)```", readme, re.S)[1]
[command] = re.findall(r"^    tmp/main .*\n(?:    .*\n)*", readme, re.M)
with open("job.json", "w") as file:
    file.write(job)

for source in [json.loads(job)["recording"], *json.loads(job)["inserts"]]:
    with wave.open(source["file"], "wb") as file:
        file.setparams((1, 2, 8000, 0, "NONE", ""))
        file.writeframes(b"\0\x10" * source["samples"])

os.mkdir("tmp")
os.symlink(os.environ["PROGRAM"], "tmp/main")
os.symlink(os.path.join(PROJECT, "example"), "example")


def run_example():
    code = subprocess.run(["sh", "-c", command], timeout=50).returncode
    with open("episode.json") as file:
        return code, file.read()


code, listed = run_example()
pieces = json.loads(listed)["pieces"]
assert code == 0 and len(pieces) == 5 and all(os.path.isfile(piece["file"]) for piece in pieces)
assert run_example() == (2, listed), "a run that was refused lost the list"

shutil.move("pieces/ep12", "kept")
os.remove("ad.wav")
assert run_example() == (1, listed), "a run that failed lost the list"
