// A slow and obvious version of the spec, which works a sample at a time, and small jobs to try it
// on. It calls nothing of the program's.
import ./gains { LeveledInsert }
import ./job { Insert, Job, Leveling, Mark, Recording, Target }
import ./loudness { Decibels, Level }
import ./span { Span }

pub data Sample { file: Text, index: Int }

// The recording is short, so that generated cuts, inserts and marks often meet.
pub type Place = Int where 0 <= it < 40
pub type Extent = Int where 1 <= it <= 12

pub data Sketch {
  cuts: List<(Place, Extent)>,
  inserts: List<(Place, Extent, Leveling, Reading?)>,
  marks: List<Place>,
  silences: List<(Place, Extent)>,
} where cuts.size <= 6, inserts.size <= 5, marks.size <= 6, silences.size <= 6

const recorded_samples = 39

fn spans_of(sketched: [(Place, Extent)]) -> List<Span> {
  sketched
    .filter(((start, _)) => start < recorded_samples)
    .map(((start, size)) => Span { start, end: min(start + size, recorded_samples) })
}

pub fn Sketch.job(self) -> Job {
  var inserts = List<Insert>(), chapters = List<Mark>()
  for i, (at, samples, level, aim) in @inserts {
    target = if level is :own { aim.map(lufs => Target { loudness: Decibels(lufs) }) } else { none }
    inserts.push(Insert { at, file: "insert-{i}.wav", samples, level, target })
  }

  for i, at in @marks {
    if at < recorded_samples { chapters.push(Mark { at, title: "Chapter {i}" }) }
  }

  Job {
    sample_rate: 1,
    recording: Recording { file: "take.wav", samples: recorded_samples },
    cuts: spans_of(@cuts),
    inserts,
    chapters,
    silences: spans_of(@silences),
  }
}

pub fn samples_of(file: Str, start: Int, end: Int) -> List<Sample> {
  List.filled_by(end - start, i => Sample { file, index: start + i })
}

fn is_in(spans: [Span], index: Int) -> Bool { spans.any(each => each.start <= index < each.end) }

pub fn episode(edits: Job) -> List<Sample> {
  var samples = List<Sample>()
  for index in 0..=edits.recording.samples {
    for insert in edits.inserts {
      if insert.at == index { samples.append(samples_of(insert.file, 0, insert.samples)) }
    }

    if index < edits.recording.samples and not is_in(edits.cuts, index) {
      samples.push(Sample { file: edits.recording.file, index })
    }
  }

  samples
}

// The position in the episode of the first sample of the recording that's kept, from `mark` on.
pub fn chapter_position(edits: Job, mark: Int) -> Int? {
  episode(edits).find_where(sample => sample.file == edits.recording.file and sample.index >= mark)
}

// The insert that's apart which a sample is of, or none for the rest. In a sketch, each insert has
// a file of its own.
pub fn apart_with(edits: Job, sample: Sample) -> Insert? {
  edits.inserts.first_where(insert => insert.file == sample.file and insert.level is :own | :keep)
}

pub fn stretches(edits: Job) -> List<Span> {
  samples = episode(edits)
  var found = List<Span>(), start: Size = 0
  for end in 1..=samples.size {
    if end == samples.size
        or apart_with(edits, samples[end - 1]) != apart_with(edits, samples[end]) {
      found.push(Span { start, end })
      start = end
    }
  }

  found
}

pub fn is_silent(edits: Job, sample: Sample) -> Bool {
  sample.file == edits.recording.file and is_in(edits.silences, sample.index)
}

// Where a seam goes that's wanted at `ideal`. It only looks at which samples play silently.
pub fn seam(edits: Job, ideal: Int, reach: Int) -> Int {
  samples = episode(edits)
  silent = List
    .filled_by(2 * reach + 1, i => ideal - reach + i)
    .filter(position => is_silent(edits, samples[position]))
  nearest = silent.min_by(position => (position - ideal).abs()) else return ideal
  var start = nearest, end = nearest
  while silent.has(start - 1) { start -= 1 }
  while silent.has(end) { end += 1 }
  start + (end - start) / 2
}

// The name by which a helper is to know a file that's named in the job at `job_path`.
pub fn name_for_helper(job_path: Str, name: Str) -> Text {
  if name.starts_with("/") or name.contains("://") or job_path == "/dev/stdin" { return name }
  if ["/dev/fd/", "/proc/self/fd/"].any(pipes => job_path.starts_with(pipes)) { return name }

  var folder: Text = job_path
  while not folder.is_empty() and not folder.ends_with("/") { _ = folder.pop() }
  folder + name
}

// How loud one sample is, in LUFS. The range reaches past both of a meter's gates.
pub type Reading = Int where -80 <= it <= -5
pub type Readings = List<Reading?> where 1 <= it.size <= 12

// What a meter says of levels that are all equally long. They're counted in hundredths of a dB.
pub fn meter(levels: [Int?]) -> Int? {
  audible = levels.filter_map(level => level).filter(level => level > -7000)
  if audible.is_empty() { return none }
  first = average_power(audible)
  average_power(audible.filter(level => first - level < 1000))
}

fn average_power(levels: [Int]) -> Int {
  var total = 0.0
  for level in levels { total += F64(10).pow(F64(level) / 1000.0) }
  (1000.0 * (total / F64(levels.size)).log10()).round().to_int() else panic("it's finite")
}

// Each sample is a block, and each file repeats the given readings.
pub fn blocks_of(samples: [Sample], readings: Readings) -> List<Int?> {
  samples.map(sample => readings[sample.index % readings.size].map(level => Int(level)))
}

// The recording's loudest sample.
pub const loudest = Sample { file: "take.wav", index: 37 }

// The peak is -3 dB at `loudest`, 0.5 dB at the tenth sample of a sketch's insert, and -10 dB at
// any other.
pub fn peak_of(samples: [Sample]) -> Decibels {
  if samples.any(sample => sample.file.starts_with("insert-") and sample.index == 9) { return 0.5 }
  if samples.has(loudest) { -3 } else { -10 }
}

pub const default_target: Level = -16
const default_peak_limit: Level = -1

pub data Leveled { loudness: Decibels?, peak: Decibels?, gain: Decibels, is_limited: Bool }

// It takes all that shares a gain at once, and knows nothing of pieces or overlaps.
pub fn leveled_for(target: Level?, samples: [Sample], readings: Readings) -> Leveled {
  if samples.is_empty() {
    return Leveled { loudness: none, peak: none, gain: 0, is_limited: false }
  }

  blocks = blocks_of(samples, readings)
  overall =
    meter(blocks.map(block => block.map(level => 100 * level))).map(units => Decibels.units(units))
  wanted = if (target, overall) is (some(aim), some(level)) { aim - level } else { 0 }
  peak = peak_of(samples)
  headroom = default_peak_limit - peak
  Leveled { loudness: overall, peak, gain: min(wanted, headroom), is_limited: wanted > headroom }
}

pub fn leveled_inserts_of(edits: Job, readings: Readings) -> List<LeveledInsert> {
  samples = episode(edits)
  stretches(edits).filter_map(stretch => {
    insert = try apart_with(edits, samples[stretch.start])
    target: Level? = if insert.level is :own {
      insert.target?.loudness else default_target
    } else {
      none
    }

    leveled = leveled_for(target, samples[stretch.start..stretch.end], readings)
    LeveledInsert {
      file: insert.file,
      at: stretch.start,
      samples: insert.samples,
      level: insert.level,
      loudness: leveled.loudness.map(level => Level(level)),
      peak: leveled.peak.map(level => Level(level)),
      gain_db: leveled.gain,
      limited_by_peak: leveled.is_limited,
    }
  })
}
