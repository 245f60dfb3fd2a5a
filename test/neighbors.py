#!/usr/bin/env python3
"""Runs the built program while the user, other runs and stray processes change what's in --out."""
import os
import shutil

import support
from support import expect_failure, expect_success, finish, read_file

support.write_job(120, rate=10)

# It runs the shell command in $measure or $process first. A piece is the word in $AUDIO.
support.write_shell_helper(
    measure=f'eval "$measure"; {support.PRINT_LEVELS}',
    process='eval "$process"; printf %s "$AUDIO" > "$output"',
)

# The helper stops here until `resume` is called, or for half a minute.
PAUSE = ": > paused; for _ in $(seq 600); do [ -e paused ] || break; sleep 0.05; done"


def start_named(out, name, audio, *options, **commands):
    return support.start("--name", name, *options, out=out, variables={"AUDIO": audio, **commands})


def expect_mastered(out, name, audio):
    report = expect_success(finish(start_named(out, name, audio)))
    assert [piece["file"] for piece in report["pieces"]] == [f"{out}/{name}/0-120.wav"]


def wait_for(name):
    support.wait_until(lambda: os.path.exists(name), f"there's no {name}")


def resume():
    os.remove("paused")


def expect_contents(folder, expected):
    """Compares every file's text, and lists an empty folder with none."""
    found = {}
    for top, folders, names in os.walk(folder):
        if top != folder and not folders and not names:
            found[os.path.relpath(top, folder)] = None
        for name in names:
            path = os.path.join(top, name)
            found[os.path.relpath(path, folder)] = read_file(path)
    assert found == expected, found


# The name is used again while a helper is measuring, or is about to write its piece.
for task in ["measure", "process"]:
    run = start_named("pieces", "ep12", "old", **{task: PAUSE})
    wait_for("paused")
    shutil.rmtree("pieces/ep12")
    expect_mastered("pieces", "ep12", "new")
    resume()
    expect_failure(finish(run), 1, "pieces/ep12")
    expect_contents("pieces", {"ep12/0-120.wav": "new"})
    shutil.rmtree("pieces")

# The run is killed, and so is the process that watches over its helper, which then outlives them.
OUTLIVE = f"""echo $PPID > watcher
(trap '' TERM; {PAUSE}; printf old > "$output"; : > outlived) > /dev/null 2>&1 &
wait"""
run = start_named("pieces", "ep12", "old", process=OUTLIVE)
wait_for("paused")
os.kill(int(read_file("watcher")), 9)
run.kill()
run.wait()
shutil.rmtree("pieces/ep12")
expect_mastered("pieces", "ep12", "new")
resume()
wait_for("outlived")
expect_contents("pieces/ep12", {"0-120.wav": "new"})
shutil.rmtree("pieces")

# A helper fails, and leaves a file beside its piece, after another run has finished in the folder.
FAIL = f'printf old > "$output"; printf old > "$output.tmp"; {PAUSE}; exit 1'
run = start_named("pieces", "ep14", "old", process=FAIL)
wait_for("paused")
expect_mastered("pieces/ep14", "promo", "new")
resume()
expect_failure(finish(run), 1, "pieces/ep14 stays")
expect_contents("pieces", {"ep14/promo/0-120.wav": "new"})
shutil.rmtree("pieces")

# The first piece is deleted while the second is processed.
DELETE = "rm -f pieces/*/0-60.wav"
run = start_named("pieces", "ep15", "old", "--piece", "6s", "-j", "1", process=DELETE)
expect_failure(finish(run), 1, "pieces/ep15/0-60.wav")
expect_contents("pieces", {})
