#!/usr/bin/env python3
"""Runs one job from many folders, which all have files of the same names, and sees which it gets."""
import os

import support
from support import expect_failure, expect_success, master, read_file, write_file, write_job

TOP = os.getcwd()
SHOW = os.path.join(TOP, "shows", "ép 2")
FOLDERS = [TOP, os.path.dirname(SHOW), SHOW, os.path.join(SHOW, "ads"), os.path.join(TOP, "dev")]
NAMES = ["take.wav", "../intro.wav", "ads/a.wav"]

# Each file holds its own path in place of audio.
for folder in FOLDERS:
    for name in NAMES:
        path = os.path.normpath(os.path.join(folder, name))
        if path.startswith(TOP + "/"):
            os.makedirs(os.path.dirname(path), exist_ok=True)
            write_file(path, path + "\n")

inserts = [{"at": 5, "file": name, "samples": 5} for name in NAMES[1:]]
write_job(5, path=os.path.join(SHOW, "job.json"), file=NAMES[0], inserts=inserts)

# It opens its clips for either task, and a piece is what it found in them.
support.write_program("helper", """#!/usr/bin/env python3
import json, sys
request = json.load(sys.stdin)
found = "".join(open(clip["file"]).read() for clip in request["clips"])
sys.stderr.write(found)
if sys.argv[1] == "process":
    with open(request["output"], "w") as piece:
        piece.write(found)
print(json.dumps({"loudness": -20, "peak": -9, "samples": request["samples"]}))
""")


def expect_own_files(job, folder):
    helper = os.path.join(".", os.path.relpath("helper", folder))
    ran = master(job=job, helper=helper, cwd=folder)
    own = "".join(os.path.normpath(os.path.join(SHOW, name)) + "\n" for name in NAMES)
    [piece] = expect_success(ran)["pieces"]
    assert ran.stderr == own + own, ran
    assert read_file(os.path.join(folder, piece["file"])) == own, ran


job = os.path.join(SHOW, "job.json")
for folder in FOLDERS:
    relative = os.path.relpath(job, folder)
    for typed in [job, relative, "./" + relative, relative.replace("/", "//")]:
        expect_own_files(typed, folder)

# Through a link, ".." is the folder above where it leads, so tidying the name would change the file.
os.symlink(SHOW, "dev/latest")
expect_own_files("dev/latest/job.json", TOP)

# A request can't hold a folder whose name isn't UTF-8, and no other folder's files will do.
os.symlink(SHOW, b"bad\xff")
expect_failure(master(job=b"bad\xff/job.json"), 2, "isn't UTF-8")

# It doesn't matter if those bytes are in no name that's sent.
os.symlink("job.json", os.fsencode(SHOW) + b"/job\xff.json")
expect_own_files(os.fsencode(SHOW) + b"/job\xff.json", TOP)
write_job(5, path=os.path.join(SHOW, "absolute.json"), file=TOP + "/take.wav")
expect_success(master(job=b"bad\xff/absolute.json"))
