#!/usr/bin/env python3
"""Runs README.md's example as it's written, and then again so that it's refused, or fails."""
import json
import os
import re
import shutil
import subprocess
import wave

from support import PROGRAM, PROJECT, read_file, write_file

readme = read_file(os.path.join(PROJECT, "README.md"))
job = re.search(r"```json\n(.*?)```", readme, re.S)[1]
[command] = re.findall(r"^    tmp/main .*\n(?:    .*\n)*", readme, re.M)
write_file("job.json", job)

for source in [json.loads(job)["recording"], *json.loads(job)["inserts"]]:
    with wave.open(source["file"], "wb") as file:
        file.setparams((1, 2, 8000, 0, "NONE", ""))
        file.writeframes(b"\0\x10" * source["samples"])

os.mkdir("tmp")
os.symlink(PROGRAM, "tmp/main")
os.symlink(os.path.join(PROJECT, "example"), "example")


def run_example():
    code = subprocess.run(["sh", "-c", command], timeout=50).returncode
    return code, read_file("episode.json")


code, listed = run_example()
pieces = json.loads(listed)["pieces"]
assert code == 0 and len(pieces) == 5 and all(os.path.isfile(piece["file"]) for piece in pieces)
assert run_example() == (2, listed), "a run that was refused lost the list"

shutil.move("pieces/ep12", "kept")
os.remove("ad.wav")
assert run_example() == (1, listed), "a run that failed lost the list"
