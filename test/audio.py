#!/usr/bin/env python3
"""Masters real WAV files with the example helper, and compares the joined audio with the edit."""
import array
import json
import os
import random
import subprocess
import wave

from support import PROJECT, expect_success, master, write_job, write_program

RATE = 1000
HELPER = os.path.join(PROJECT, "example", "helper.py")


def write_wav(name, samples, rate=RATE):
    with wave.open(name, "wb") as file:
        file.setparams((1, 2, rate, 0, "NONE", ""))
        file.writeframes(array.array("h", samples).tobytes())


def read_wav(name):
    with wave.open(name) as file:
        return list(array.array("h", file.readframes(file.getnframes())))


def join(report):
    joined = []
    for piece in report["pieces"]:
        samples = read_wav(piece["file"])
        assert len(samples) == piece["samples"] and len(joined) == piece["at"], piece
        joined += samples[piece["trim_start"] : len(samples) - piece["trim_end"]]
    return joined


def level(samples, gain):
    return [int(sample * 10 ** (gain / 20)) for sample in samples]


random.seed(1)
take = [random.randint(-2000, 2000) for _ in range(30_000)]
take[6000] = 32767  # This is cut, so it mustn't hold the gain back.
take[20_000] = -16384  # This is 6.02 dB below full scale.
ad = [random.randint(-3000, 3000) for _ in range(2500)]
write_wav("take.wav", take)
write_wav("ad.wav", ad)
write_job(
    len(take),
    RATE,
    cuts=[{"start": 5000, "end": 9000}],
    inserts=[{"at": 15_000, "file": "ad.wav", "samples": len(ad)}],
    chapters=[{"at": 7000, "title": "News"}, {"at": 20_000, "title": "Bang"}],
    silences=[{"start": 13_000, "end": 13_200}],
)

# It hangs the first time that it's asked to process a piece.
write_program("hangs-once", f"""#!/bin/sh
if [ "$1" = process ] && mkdir hung 2> /dev/null; then sleep 60; fi
exec "{HELPER}" "$1"
""")

report = expect_success(master("--piece", "10s", "--timeout", "8s", helper="./hangs-once"))
assert report["gain_db"] == 5.02 and report["limited_by_peak"], report
assert len(report["pieces"]) == 4 and 9100 in [piece["at"] for piece in report["pieces"]], report

joined = join(report)
edited = take[:5000] + take[9000:15_000] + ad + take[15_000:]
assert joined == level(edited, 5.02)
assert max(map(abs, joined)) <= 32768 * 10 ** (-1 / 20)
assert [chapter["time"] for chapter in report["chapters"]] == ["00:00:05.000", "00:00:18.500"]

# Talk at -20 dB has pauses of room tone at -58 and of silence, in every piece and between them.
talk, room_tone, silence = [3277, -3277] * 1000, [41, -41] * 1000, [0] * 2000
take = (talk + room_tone + talk + silence + room_tone) * 3
os.mkdir("ep2")
write_wav("ep2/take.wav", take)
write_job(len(take), RATE, "ep2/job.json")

for length in ["2s", "6s", "1h"]:
    report = expect_success(master("--piece", length, job="ep2/job.json", helper=HELPER))
    assert (report["loudness"], report["gain_db"]) == (-20, 4), report

# An intro that peaks at -1.06 dB is left as it is, and an ad at -12 dB comes down to its target.
intro, ad = [29_000, -29_000] * 750, [8231, -8231] * 2500
write_wav("ep2/intro.wav", intro)
write_wav("ep2/ad.wav", ad)
inserts = [
    {"at": 0, "file": "intro.wav", "samples": len(intro), "level": "keep"},
    {"at": 10_000, "file": "ad.wav", "samples": len(ad), "level": "own", "target": -18},
]
write_job(len(take), RATE, "ep2/job.json", inserts=inserts)

report = expect_success(master("--piece", "2s", job="ep2/job.json", helper=HELPER))
assert (report["loudness"], report["gain_db"]) == (-20, 4), report
assert [(each["file"], each["at"], each["gain_db"]) for each in report["leveled_inserts"]] == [
    ("ep2/intro.wav", 0, 0),
    ("ep2/ad.wav", 11_500, -6),
], report
assert join(report) == intro + level(take[:10_000], 4) + level(ad, -6) + level(take[10_000:], 4)


def blocks_of(samples, rate):
    """Has the helper measure that many samples of talk, between overlaps of silence."""
    write_wav("part.wav", [0] * 500 + [3277] * samples + [0] * 500, rate)
    clip = {"file": "part.wav", "start": 0, "end": samples + 1000}
    request = {"sample_rate": rate, "clips": [clip], "trim_start": 500, "trim_end": 500}
    answer = subprocess.check_output([HELPER, "measure"], input=json.dumps(request), text=True)
    return json.loads(answer)["blocks"]


for samples, rate, count in [(4000, 1000, 10), (4001, 1000, 10), (1, 1000, 1), (3, 1, 3)]:
    assert blocks_of(samples, rate) == [-20] * count, (samples, rate)
