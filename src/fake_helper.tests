// A helper for the simulated machine. The name that it's run by says how it misbehaves.
import file_details
import io
import json { Json }
import system
import tasks
import ./loudness { Decibels }
import ./model { Readings, Sample }

data Clip is Json { file: Text, start: Int, end: Int }

data Request is Json {
  clips: List<Clip>,
  samples: Int,
  trim_start: Int,
  trim_end: Int,
  gain_db: Decibels? = none,
  output: Text? = none,
}

// What it writes in place of audio.
pub data Written { gain: Decibels, samples: List<Sample> }

pub Written is Json

// This sample peaks at -3 dB, the tenth of a sketch's insert at 0.5 dB, and every other at -10 dB.
const loudest = Sample { file: "take.wav", index: 37 }

// To the helper "meter", the recording is at -30 LUFS and an insert is at -10.
fn loudness_of(samples: [Sample]) -> F64 {
  inserted = F64(samples.count(sample => sample.file != "take.wav"))
  total = F64(samples.size)
  10.0 * ((0.1 * inserted + 0.001 * (total - inserted)) / total).log10()
}

// To the helper "block-meter", each sample is a block, and each file repeats the given readings.
pub fn blocks_of(samples: [Sample], readings: Readings) -> List<Int?> {
  samples.map(sample => readings[sample.index % readings.size].map(level => Int(level)))
}

pub fn peak_of(samples: [Sample]) -> Decibels {
  if samples.any(sample => sample.file.starts_with("insert-") and sample.index == 9) { return 0.5 }
  if samples.has(loudest) { -3 } else { -10 }
}

data Measurement is Json { loudness: F64, peak: Decibels, blocks: List<Int?>? }

// To the helper "by-file", a file has these levels from the sample `from` on.
pub data Passage { file: Text, from: Int = 0, loudness: Int, peak: Decibels }

pub Passage is Json

fn measure_passages(kept: [Sample], passages: [Passage]) -> Measurement {
  heard = kept.map(sample => {
    passages.last_where(each => each.file == sample.file and each.from <= sample.index)
      else panic("each sample is in a passage")
  })

  Measurement {
    loudness: F64(heard[0].loudness),
    peak: heard.map(each => each.peak).max() else panic("a piece isn't empty"),
    blocks: heard.map(each => some(each.loudness)),
  }
}

fn measurement_of(kept: [Sample], name: Str) -> Text {
  if name == "by-file" {
    return json.encode(measure_passages(kept, json.decode<List<Passage>>(io.read("passages.json"))))
  }

  // This helper looks up its answer by the piece's first sample.
  if name == "scripted" {
    answers = json.decode<Map<Text, json.RawJson>>(io.read("answers.json"))
    return (answers.get("{kept[0].index}") else panic("the piece has an answer")).text()
  }

  json.encode(Measurement {
    loudness: if name == "meter" { loudness_of(kept) } else { -20.0 },
    peak: peak_of(kept),
    blocks: if name == "block-meter" {
      blocks_of(kept, json.decode<Readings>(io.read("readings.json")))
    } else {
      none
    },
  })
}

pub fn run(name: Str) -> u8 {
  answer(name) catch e { io.report(70, "{e}") }
}

fn answer(name: Str) -> u8 {
  request = json.decode<Request>(io.read_stdin())
  samples = request.clips.flat_map(clip => model.samples_of(clip.file, clip.start, clip.end))
  kept = samples[request.trim_start..samples.size - request.trim_end]
  has_loudest = kept.has(loudest)
  if name == "broken" and has_loudest { return 3 }

  output = request.output.map(file => system.any_path(file))
  writes_file = name is not "forgetful" | "makes-folder" | "makes-link"
  if output is some(file) and writes_file { io.save(file, "unfinished") }

  // It measures a sample a second, and processes one in three, or all at once if it's "quick".
  hangs = name == "hanging" and has_loudest
  time = 1s * kept.size * if output is none { 1 } else if name == "quick" { 0 } else { 3 }
  if tasks.sleep(if hangs { 1000h } else { time }) is not :woke { return 1 }

  (some(file), some(gain)) = (output, request.gain_db) else {
    Console.print(measurement_of(kept, name))
    return 0
  }

  written = if name == "short" and has_loudest { samples[1..] } else { samples[..] }
  if writes_file {
    io.save(file, json.encode(Written { gain, samples: written }))
  }

  if name == "makes-folder" { io.make_folders(file) }
  if name == "makes-link" { file_details.make_symlink("nothing.wav", file) }

  Console.print(`{"samples":` + "{written.size}}")
  0
}
