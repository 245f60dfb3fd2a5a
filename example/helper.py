#!/usr/bin/env python3
"""A small helper for 16-bit mono WAV files. Its loudness is plain RMS, and not true LUFS."""
import array
import json
import math
import os
import sys
import wave

FULL_SCALE = 32768
BLOCK_SECONDS = 0.4


def read_piece(request):
    samples = array.array("h")
    for clip in request["clips"]:
        with wave.open(clip["file"]) as source:
            layout = (source.getnchannels(), source.getsampwidth(), source.getframerate())
            if layout != (1, 2, request["sample_rate"]):
                sys.exit(f"{clip['file']} isn't 16-bit mono at the job's sample rate")
            if clip["end"] > source.getnframes():
                sys.exit(f"{clip['file']} is shorter than the job says")
            source.setpos(clip["start"])
            samples.frombytes(source.readframes(clip["end"] - clip["start"]))
    return samples


def decibels(amplitude):
    return 20 * math.log10(amplitude / FULL_SCALE) if amplitude > 0 else None


def loudness(samples):
    level = decibels(math.sqrt(sum(sample * sample for sample in samples) / len(samples)))
    return None if level is None else round(level, 2)


def split_into_blocks(samples, sample_rate):
    """Each block counts for an equal share of the piece, so there's no short one at the end."""
    usual = max(1, BLOCK_SECONDS * sample_rate)
    count = max(1, round(len(samples) / usual))
    for i in range(count):
        yield samples[i * len(samples) // count : (i + 1) * len(samples) // count]


def measure(request, samples):
    kept = samples[request["trim_start"] : len(samples) - request["trim_end"]]
    return {
        "loudness": loudness(kept),
        "peak": decibels(max(map(abs, kept))),
        "blocks": [loudness(block) for block in split_into_blocks(kept, request["sample_rate"])],
    }


def sync(path):
    descriptor = os.open(path, os.O_RDONLY)
    os.fsync(descriptor)
    os.close(descriptor)


def process(request, samples):
    factor = 10 ** (request["gain_db"] / 20)
    leveled = array.array("h", (int(sample * factor) for sample in samples))
    with wave.open(request["output"], "wb") as output:
        output.setparams((1, 2, request["sample_rate"], 0, "NONE", ""))
        output.writeframes(leveled.tobytes())
    sync(request["output"])
    sync(os.path.dirname(request["output"]))
    return {"samples": len(leveled)}


task = {"measure": measure, "process": process}[sys.argv[1]]
request = json.load(sys.stdin)
print(json.dumps(task(request, read_piece(request)), separators=(",", ":")))
