#!/usr/bin/env python3
"""Runs a 100-hour recording with 100,000 entries in each list through the built program."""
import json
import os
import random

from support import expect_success, master, write_file, write_job, write_shell_helper

RATE, COUNT, STEP = 48_000, 100_000, 172_800

starts = list(range(0, COUNT * STEP, STEP))
random.seed(1)
random.shuffle(starts)
lists = {
    "cuts": [{"start": at, "end": at + 1000} for at in starts],
    "inserts": [{"at": at + 5000, "file": "beep.wav", "samples": 300} for at in starts],
    "chapters": [{"at": at + 10, "title": f"Chapter {at}"} for at in starts],
    "silences": [{"start": at + 4000, "end": at + 9000} for at in starts],
}
write_job(COUNT * STEP, RATE, **lists)
write_shell_helper(measure="cat answer", process=': > "$output"')


# A piece of five minutes has 750 blocks. The limit of 1 MiB holds 149,000 of these.
def answer_with(count):
    blocks = [-58.25 if i % 2 else -20.01 for i in range(count)]
    answer = {"loudness": -23, "peak": -9, "blocks": blocks}
    write_file("answer", json.dumps(answer, separators=(",", ":")))


# The second length makes a single piece, whose request is far more than a pipe holds.
for length, pieces, blocks in [("5m", range(1150, 1250), 750), ("1000h", [1], 149_000)]:
    answer_with(blocks)
    report = expect_success(master("--piece", length, timeout=None))
    assert len(report["pieces"]) in pieces and report["gain_db"] == 4.01

    position = 0
    for piece in report["pieces"]:
        assert piece["at"] == position, piece
        position += piece["samples"] - piece["trim_start"] - piece["trim_end"]

    assert position == report["samples"] == COUNT * (STEP - 700)
    assert [chapter["at"] for chapter in report["chapters"]] == list(range(0, position, STEP - 700))

# An insert that's apart costs four runs of the helper, so only one in a hundred is.
for insert in lists["inserts"]:
    if insert["at"] // STEP % 100 == 0:
        insert.update(level="own", target=-18)
write_job(COUNT * STEP, RATE, **lists)

answer_with(750)
name = "x" * 64
report = expect_success(master("--name", name, timeout=None))
apart = range(4000, report["samples"], 100 * (STEP - 700))
assert [each["at"] for each in report["leveled_inserts"]] == list(apart)
assert len(report["pieces"]) == 2 * len(apart) + 1
files = [f"pieces/{name}/{file}" for file in os.listdir(f"pieces/{name}")]
assert sorted(files) == sorted(piece["file"] for piece in report["pieces"])

position = 0
for piece in report["pieces"]:
    assert (piece["at"], piece["trim_start"], piece["trim_end"]) == (position, 0, 0), piece
    assert piece["gain_db"] == (2.01 if position in apart else 4.01), piece
    position += piece["samples"]

assert position == COUNT * (STEP - 700)
