// A helper for the simulated machine. The name that it's run by says how it misbehaves.
import io
import json { Json }
import tasks
import ./model { Sample }

data Clip is Json { file: Text, start: Int, end: Int }
data Request is Json { clips: List<Clip>, samples: Int, trim_start: Int, trim_end: Int }

// This sample peaks at -3 dB, and every other at -10 dB.
const loudest = Sample { file: "take.wav", index: 37 }

pub fn run(name: Str) -> u8 {
  answer(name) catch e { io.report(70, "{e}") }
}

fn answer(name: Str) -> u8 {
  request = json.decode<Request>(io.read_stdin())
  samples = request.clips.flat_map(clip => model.samples_of(clip.file, clip.start, clip.end))
  kept = samples[request.trim_start..samples.size - request.trim_end]
  has_loudest = kept.has(loudest)
  if name == "broken" and has_loudest { return 3 }

  // It does a sample a second.
  hangs = name == "hanging" and has_loudest
  if tasks.sleep(if hangs { 1000h } else { 1s * kept.size }) is not :woke { return 1 }

  Console.print(`{"loudness":-20,"peak":` + if has_loudest { "-3}" } else { "-10}" })
  0
}
