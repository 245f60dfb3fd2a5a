// Runs the outside helper on one piece. README.md describes what it's sent and what it answers.
import exec
import json { Json }
import ./job { SampleRate }
import ./loudness { Decibels, Level, Measurement }
import ./pieces { Piece }
import ./pool { Attempt }
import ./span { Span }

pub data Helper { program: Setting, time_limit: Duration, sample_rate: SampleRate }

pub table Task {
  measure
  process
}

pub data Failed { task: Task, span: Span, reason: Text }

// An answer is a line of JSON, so a helper that prints more than this has gone wrong.
const max_answer_bytes = 1 << 20

// How long the processes that a helper started may take to end after it does. Some only end because
// it has, such as a `tee` that it writes to.
const time_to_follow = 5s

data Request is Json {
  sample_rate: SampleRate,
  clips: List<RequestedClip>,
  samples: Size,
  trim_start: Size,
  trim_end: Size,
  gain_db: Decibels? = none,
  output: Text? = none,
}

data RequestedClip is Json { file: Text, start: Size, end: Size }

// Null means silence. A level that's missing doesn't, or `{}` would switch off the peak limit.
data MeasureAnswer is Json { loudness: F64??, peak: F64??, blocks: List<F64?>? }

data ProcessAnswer is Json { samples: Int }

data BadAnswer { reason: Text }

pub fn Helper.measure(self, piece: Piece) -> Attempt<Measurement> {
  claim before Helper.ask(_, task, _, request) {
    task is :measure and request.is_for(piece, @sample_rate)
  }

  claim if succeeds and result is :done(levels) {
    any Helper.ask(_, _, _, _) returned some(answer) { levels == read_measurement(answer) }
  }

  answer = @ask(:measure, piece.kept, @request_for(piece)) else return :timed_out
  :done(read_measurement(answer) catch BadAnswer { reason } {
    fail Failed { task: :measure, span: piece.kept, reason }
  })
}

// Has the piece written to the file `output`, and returns the number of samples in it.
pub fn Helper.process(self, piece: Piece, gain: Decibels, output: Str) -> Attempt<Size> {
  claim before Helper.ask(_, task, _, request) {
    task is :process
      and request.is_for(piece, @sample_rate)
      and request.gain_db == gain
      and request.output == output
  }

  // It's only done if the helper answered with the length that was ordered.
  claim if succeeds and result is :done(samples) {
    samples == piece.samples
      and any Helper.ask(_, _, _, _) returned some(answer) {
        decode<ProcessAnswer>(answer).samples == samples
      }
  }

  request = Request { ..@request_for(piece), gain_db: gain, output }
  answer = @ask(:process, piece.kept, request) else return :timed_out
  :done(read_length(answer, piece.samples) catch BadAnswer { reason } {
    fail Failed { task: :process, span: piece.kept, reason }
  })
}

spec fn Request.is_for(self, piece: Piece, rate: SampleRate) -> Bool {
  @sample_rate == rate
    and @samples == piece.samples
    and @trim_start == piece.trim_start
    and @trim_end == piece.trim_end
    and @clips.size == piece.clips.size
    and every i, clip in piece.clips {
      @clips[i].file == clip.source.file()
        and @clips[i].start == clip.span.start
        and @clips[i].end == clip.span.end
    }
}

fn Helper.request_for(self, piece: Piece) -> Request {
  Request {
    sample_rate: @sample_rate,
    clips: piece.clips.map(clip => RequestedClip {
      file: clip.source.file(),
      start: clip.span.start,
      end: clip.span.end,
    }),
    samples: piece.samples,
    trim_start: piece.trim_start,
    trim_end: piece.trim_end,
  }
}

// Returns what the helper printed, or none if it timed out.
fn Helper.ask(self, task: Task, kept: Span, request: Request) -> List<u8>? {
  // Only a helper that exited with 0 is believed.
  claim if succeeds and result is some(answer) {
    any exec.run(_, _, _, _, _, _) returned ran {
      ran.status == :exited(0) and ran.unchecked_output == answer
    }
  }

  command: Command = match task {
    :measure => "{@program} measure"
    :process => "{@program} process"
  }

  options = exec.Start {
    error: :inherit,
    // A helper is often a script, and what it started mustn't go on writing after a timeout.
    group: :tree(time_to_follow),
    input_permit: exec.any_input(),
  }

  input = json.encode(request) + "\n"
  ran = exec.run(command, options, @time_limit, max_answer_bytes, input.bytes) catch e {
    if e.reason is :timed_out { return none }
    fail Failed { task, span: kept, reason: describe_failure(e) }
  }

  copy ran.output_if_ok() else fail Failed { task, span: kept, reason: describe_end(ran.status) }
}

fn describe_failure(failure: exec.RunError) -> Text {
  if failure.result.status is :too_large { return "the helper printed more than 1 MiB" }
  match failure.reason {
    :output_incomplete => "the helper left a process running"
    // The limits in package.stet refuse a program that's in a folder which this one may edit.
    :file(:denied) => "{failure}. A helper has to be an executable file, and can't be inside --out"
    else => "{failure}"
  }
}

fn describe_end(status: exec.ExitStatus) -> Text {
  match status {
    :exited(code) => "the helper exited with code {code}"
    :killed(signal) => "the helper was killed by signal {signal}"
    else => panic("a run that doesn't fail has exited or been killed")
  }
}

fn read_measurement(answer: [u8]) -> Measurement {
  answered = decode<MeasureAnswer>(answer)
  (some(average), some(peak)) = (answered.loudness, answered.peak)
    else fail BadAnswer { reason: "the answer needs both a loudness and a peak" }
  if average is not none and peak is none {
    fail BadAnswer { reason: "the answer has a loudness, but its peak is null" }
  }

  // The loudness has to be a level, even if there are blocks to use in its place.
  whole = read_level(average, :half_even)
  var blocks = (answered.blocks else []).map(block => read_level(block, :half_even))
  if blocks.any(block => block is not none) and peak is none {
    fail BadAnswer { reason: "the answer has a block with a level, but its peak is null" }
  }

  if blocks.is_empty() { blocks.push(whole) }

  // A peak is rounded up, so that the exact one can't end up past the limit either.
  Measurement { blocks, peak: read_level(peak, :ceiling) }
}

fn read_level(answered: F64?, rounding: Round) -> Level? {
  decibels = try answered
  loudness.to_level(decibels, rounding)
    else fail BadAnswer { reason: "the answer has a level that isn't from -1000 to 1000 dB" }
}

fn read_length(answer: [u8], ordered: Size) -> Size {
  written = decode<ProcessAnswer>(answer).samples
  if written != ordered {
    fail BadAnswer { reason: "the helper wrote {written} samples, and not {ordered}" }
  }

  ordered
}

fn decode<T: Json + Owned>(answer: [u8]) -> T {
  json.decode_strict<T>(answer, ignores_unknown_names: true) catch e {
    fail BadAnswer { reason: "the answer can't be read: {e}" }
  }
}
