#!/usr/bin/env python3
"""Runs the built program while the user, other runs and stray processes change what's in --out."""
import json
import os
import shutil
import subprocess
import time

with open("job.json", "w") as file:
    file.write('{"sample_rate":10,"recording":{"file":"take.wav","samples":120}}')

# It runs the shell command in $measure or $process first. A piece is the word in $AUDIO.
with open("helper", "w") as file:
    file.write(r"""#!/bin/sh
request=$(cat)
if [ "$1" = measure ]; then eval "$measure"; echo '{"loudness":-26,"peak":-12}'; exit; fi
output=${request##*'"output":"'}
output=${output%%\"*}
samples=${request##*'"samples":'}
eval "$process"
printf %s "$AUDIO" > "$output"
echo "{\"samples\":${samples%%,*}}"
""")
os.chmod("helper", 0o755)

# The helper stops here until `resume` is called, or for half a minute.
PAUSE = ": > paused; for _ in $(seq 600); do [ -e paused ] || break; sleep 0.05; done"


def start(out, name, audio, *options, **commands):
    command = [os.environ["PROGRAM"], "job.json", "--helper", "./helper", "--out", out]
    pipes = {"stdout": subprocess.PIPE, "stderr": subprocess.PIPE, "text": True}
    variables = {**os.environ, "AUDIO": audio, **commands}
    return subprocess.Popen([*command, "--name", name, *options], env=variables, **pipes)


def finish(run):
    stdout, stderr = run.communicate(timeout=50)
    return run.returncode, stdout, stderr


def master(out, name, audio):
    code, stdout, stderr = finish(start(out, name, audio))
    assert code == 0, stderr
    assert [piece["file"] for piece in json.loads(stdout)["pieces"]] == [f"{out}/{name}/0-120.wav"]


def wait_for(name):
    deadline = time.monotonic() + 30
    while not os.path.exists(name):
        assert time.monotonic() < deadline, f"there's no {name}"
        time.sleep(0.02)


def resume():
    os.remove("paused")


def expect_contents(folder, expected):
    """Compares every file's text, and lists an empty folder with none."""
    found = {}
    for top, folders, names in os.walk(folder):
        if top != folder and not folders and not names:
            found[os.path.relpath(top, folder)] = None
        for name in names:
            with open(os.path.join(top, name)) as file:
                found[os.path.relpath(file.name, folder)] = file.read()
    assert found == expected, found


# The name is used again while a helper is measuring, or is about to write its piece.
for task in ["measure", "process"]:
    run = start("pieces", "ep12", "old", **{task: PAUSE})
    wait_for("paused")
    shutil.rmtree("pieces/ep12")
    master("pieces", "ep12", "new")
    resume()
    ended = finish(run)
    expect_contents("pieces", {"ep12/0-120.wav": "new"})
    assert ended[:2] == (1, "") and "pieces/ep12" in ended[2], ended
    shutil.rmtree("pieces")

# The run is killed, and so is the process that watches over its helper, which then outlives them.
OUTLIVE = f"""echo $PPID > watcher
(trap '' TERM; {PAUSE}; printf old > "$output"; : > outlived) > /dev/null 2>&1 &
wait"""
run = start("pieces", "ep12", "old", process=OUTLIVE)
wait_for("paused")
with open("watcher") as file:
    os.kill(int(file.read()), 9)
run.kill()
run.wait()
shutil.rmtree("pieces/ep12")
master("pieces", "ep12", "new")
resume()
wait_for("outlived")
expect_contents("pieces/ep12", {"0-120.wav": "new"})
shutil.rmtree("pieces")

# A helper fails, and leaves a file beside its piece, after another run has finished in the folder.
FAIL = f'printf old > "$output"; printf old > "$output.tmp"; {PAUSE}; exit 1'
run = start("pieces", "ep14", "old", process=FAIL)
wait_for("paused")
master("pieces/ep14", "promo", "new")
resume()
ended = finish(run)
expect_contents("pieces", {"ep14/promo/0-120.wav": "new"})
assert ended[:2] == (1, "") and "pieces/ep14 stays" in ended[2], ended
shutil.rmtree("pieces")

# The first piece is deleted while the second is processed.
run = start("pieces", "ep15", "old", "--piece", "6s", "-j", "1", process="rm -f pieces/*/0-60.wav")
ended = finish(run)
assert ended[:2] == (1, "") and "pieces/ep15/0-60.wav" in ended[2], ended
expect_contents("pieces", {})
