#!/usr/bin/env python3
"""Writes the WAV files that job.json names, beside it. Each is a steady tone."""
import array
import json
import os
import wave

FOLDER = os.path.dirname(os.path.abspath(__file__))

# The talk is quiet, the intro is louder, and the ad is louder still. Full scale is 32768.
PEAKS = {"take.wav": 3000, "intro.wav": 9000, "ad.wav": 12000}

# One cycle of a triangle wave, in quarters of its peak.
CYCLE = [0, 1, 2, 3, 4, 3, 2, 1, 0, -1, -2, -3, -4, -3, -2, -1]

with open(os.path.join(FOLDER, "job.json")) as file:
    job = json.load(file)

for source in [job["recording"], *job["inserts"]]:
    quarter = PEAKS[source["file"]] // 4
    samples = array.array("h", (quarter * CYCLE[i % len(CYCLE)] for i in range(source["samples"])))
    with wave.open(os.path.join(FOLDER, source["file"]), "wb") as output:
        output.setparams((1, 2, job["sample_rate"], 0, "NONE", ""))
        output.writeframes(samples.tobytes())
