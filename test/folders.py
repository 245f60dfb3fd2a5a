#!/usr/bin/env python3
"""Runs one job from many folders, which all have files of the same names, and sees which it gets."""
import json
import os
import subprocess

TOP = os.getcwd()
SHOW = os.path.join(TOP, "shows", "ép 2")
FOLDERS = [TOP, os.path.dirname(SHOW), SHOW, os.path.join(SHOW, "ads"), os.path.join(TOP, "dev")]
NAMES = ["take.wav", "../intro.wav", "ads/a.wav"]

# Each file holds its own path in place of audio.
for folder in FOLDERS:
    for name in NAMES:
        path = os.path.normpath(os.path.join(folder, name))
        if path.startswith(TOP + "/"):
            os.makedirs(os.path.dirname(path), exist_ok=True)
            with open(path, "w") as file:
                file.write(path + "\n")

with open(os.path.join(SHOW, "job.json"), "w") as file:
    json.dump(
        {
            "sample_rate": 1,
            "recording": {"file": NAMES[0], "samples": 5},
            "inserts": [{"at": 5, "file": name, "samples": 5} for name in NAMES[1:]],
        },
        file,
    )

# It opens its clips for either task, and a piece is what it found in them.
with open("helper", "w") as file:
    file.write("""#!/usr/bin/env python3
import json, sys
request = json.load(sys.stdin)
found = "".join(open(clip["file"]).read() for clip in request["clips"])
sys.stderr.write(found)
if sys.argv[1] == "process":
    with open(request["output"], "w") as piece:
        piece.write(found)
print(json.dumps({"loudness": -20, "peak": -9, "samples": request["samples"]}))
""")
os.chmod("helper", 0o755)


def master(job, folder):
    helper = os.path.join(".", os.path.relpath("helper", folder))
    command = [os.environ["PROGRAM"], job, "--helper", helper, "--out", "pieces"]
    return subprocess.run(command, cwd=folder, capture_output=True, text=True, timeout=50)


def expect_own_files(job, folder):
    ran = master(job, folder)
    own = "".join(os.path.normpath(os.path.join(SHOW, name)) + "\n" for name in NAMES)
    assert (ran.returncode, ran.stderr) == (0, own + own), ran
    [piece] = json.loads(ran.stdout)["pieces"]
    with open(os.path.join(folder, piece["file"])) as file:
        assert file.read() == own, ran


job = os.path.join(SHOW, "job.json")
for folder in FOLDERS:
    relative = os.path.relpath(job, folder)
    for typed in [job, relative, "./" + relative, relative.replace("/", "//")]:
        expect_own_files(typed, folder)

# Through a link, ".." is the folder above where it leads, so tidying the name would change the file.
os.symlink(SHOW, "dev/latest")
expect_own_files("dev/latest/job.json", TOP)

# A request can't hold a folder whose name isn't UTF-8, and no other folder's files will do.
os.symlink(SHOW, b"bad\xff")
ran = master(b"bad\xff/job.json", TOP)
assert (ran.returncode, ran.stdout) == (2, "") and "isn't UTF-8" in ran.stderr, ran

# It doesn't matter if those bytes are in no name that's sent.
os.symlink("job.json", os.fsencode(SHOW) + b"/job\xff.json")
expect_own_files(os.fsencode(SHOW) + b"/job\xff.json", TOP)
with open(os.path.join(SHOW, "absolute.json"), "w") as file:
    json.dump({"sample_rate": 1, "recording": {"file": TOP + "/take.wav", "samples": 5}}, file)
assert master(b"bad\xff/absolute.json", TOP).returncode == 0
