// A helper for the simulated machine. The name that it's run by says how it behaves.
import file_details
import io
import json { Json }
import system
import tasks
import ./loudness { Decibels }
import ./model { Readings, Sample }

// Every helper that a test can name. Each measures a sample a second, and takes `to_process` for
// each one that it processes.
table Helper   | meter: Meter | to_process: Duration | makes: Output | fault: Fault? {
  good         | :steady      | 3s                   | :file         | none
  quick        | :steady      | 0s                   | :file         | none
  averaging    | :averaged    | 3s                   | :file         | none
  block_meter  | :readings    | 3s                   | :file         | none
  by_file      | :passages    | 3s                   | :file         | none
  scripted     | :answers     | 3s                   | :file         | none
  broken       | :steady      | 3s                   | :file         | :exits
  hanging      | :steady      | 3s                   | :file         | :hangs
  short        | :steady      | 3s                   | :file         | :drops_a_sample
  forgetful    | :steady      | 3s                   | :nothing      | none
  makes_folder | :steady      | 3s                   | :folder       | none
  makes_link   | :steady      | 3s                   | :link         | none
}

// Where a helper gets a piece's loudness.
type Meter =
  | steady    // It's always -20 LUFS.
  | averaged  // The recording is at -30 LUFS, and an insert is at -10.
  | readings  // Each sample is a block, whose level is in readings.json.
  | passages  // Each sample is a block, whose level and peak are in passages.json.
  | answers   // The whole answer is in answers.json, under the index of the piece's first sample.

// What a helper leaves at a request's `output`.
type Output = file | nothing | folder | link

// What goes wrong with the piece that has the loudest sample.
type Fault = exits | hangs | drops_a_sample

data Clip is Json { file: Text, start: Int, end: Int }

data Request is Json {
  clips: List<Clip>,
  samples: Int,
  trim_start: Int,
  trim_end: Int,
  gain_db: Decibels? = none,
  output: Text? = none,
}

// What it writes in place of audio.
pub data Written { gain: Decibels, samples: List<Sample> }

pub Written is Json

fn average_loudness(samples: [Sample]) -> F64 {
  inserted = F64(samples.count(sample => sample.file != "take.wav"))
  total = F64(samples.size)
  10.0 * ((0.1 * inserted + 0.001 * (total - inserted)) / total).log10()
}

data Measurement is Json { loudness: F64, peak: Decibels, blocks: List<Int?>? }

// A file has these levels from the sample `from` on.
pub data Passage { file: Text, from: Int = 0, loudness: Int, peak: Decibels }

pub Passage is Json

fn measure_passages(kept: [Sample], passages: [Passage]) -> Measurement {
  heard = kept.map(sample => {
    passages.last_where(each => each.file == sample.file and each.from <= sample.index)
      else panic("each sample is in a passage")
  })

  Measurement {
    loudness: F64(heard[0].loudness),
    peak: heard.map(each => each.peak).max() else panic("a piece isn't empty"),
    blocks: heard.map(each => some(each.loudness)),
  }
}

fn Meter.answer_for(self, kept: [Sample]) -> Text {
  steady = Measurement { loudness: -20.0, peak: model.peak_of(kept), blocks: none }
  match self {
    :steady => json.encode(steady)
    :averaged => json.encode(Measurement { ..steady, loudness: average_loudness(kept) })
    :readings => {
      readings = json.decode<Readings>(io.read("readings.json"))
      json.encode(Measurement { ..steady, blocks: model.blocks_of(kept, readings) })
    }
    :passages => {
      passages = json.decode<List<Passage>>(io.read("passages.json"))
      json.encode(measure_passages(kept, passages))
    }
    :answers => {
      answers = json.decode<Map<Text, json.RawJson>>(io.read("answers.json"))
      (answers.get("{kept[0].index}") else panic("the piece has an answer")).text()
    }
  }
}

pub fn run(name: Str) -> u8 {
  helper = Helper.from_name(name) else panic("a test only names helpers that are in the table")
  helper.answer() catch e { io.report(70, "{e}") }
}

fn Helper.answer(self) -> u8 {
  request = json.decode<Request>(io.read_stdin())
  samples = request.clips.flat_map(clip => model.samples_of(clip.file, clip.start, clip.end))
  kept = samples[request.trim_start..samples.size - request.trim_end]
  fault = if kept.has(model.loudest) { @fault } else { none }
  if fault == :exits { return 3 }

  // If it's stopped as it works, this is left for the run to remove.
  output = request.output.map(file => system.any_path(file))
  if output is some(file) and @makes is :file { io.save(file, "unfinished") }

  time = (if output is none { 1s } else { @to_process }) * kept.size
  if tasks.sleep(if fault == :hangs { 1000h } else { time }) is not :woke { return 1 }

  (some(file), some(gain)) = (output, request.gain_db) else {
    Console.print(@meter.answer_for(kept))
    return 0
  }

  written = if fault == :drops_a_sample { samples[1..] } else { samples[..] }
  match @makes {
    :file => io.save(file, json.encode(Written { gain, samples: written }))
    :nothing => {}
    :folder => io.make_folders(file)
    :link => file_details.make_symlink("nothing.wav", file)
  }

  Console.print(`{"samples":` + "{written.size}}")
  0
}
