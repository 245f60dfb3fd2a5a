// The job file, which describes a recording and how it's to be edited. Every position in it counts
// samples of the recording as it was before the edit.
import json { Json }
import system
import ./loudness { Decibels, Level }
import ./span { Span }

pub type SampleRate = Int where 1 <= it <= 0xffff_ffff  // This is what a WAV header can hold.
pub type Length = Size where it > 0
pub type FileName = Text where not it.is_empty(), "can't be empty"

// A file's name is only passed on to the helpers. This program never opens it.
pub data Recording { file: FileName, samples: Length }

// An insert is leveled with the talk, or gets its own gain, or is kept as it is.
pub type Leveling = episode | own | keep

// The loudness that an insert aims for in place of --loudness.
pub data Target { loudness: Level }

// It's read as that option is. A plain Level would also be read from a string.
pub Target is StandIn {
  fn stand_in(self) -> json.Number {
    json.Number.of(@loudness.text()) else panic("a level is a number")
  }

  rejection = "must be from -1000 to 1000, with at most 2 decimal places"

  fn from_stand_in(take number: json.Number) -> Target? {
    Target { loudness: try Level.of(try Decibels.read(number.source)) }
  }
}

// All of another file, which plays just before the recording's sample `at`.
pub data Insert {
  at: Size,
  file: FileName,
  samples: Length,
  level: Leveling = :episode,
  target: Target? = none,
} where target is none or level is :own, `can only have a target if its level is "own"`

pub Insert is Json { null_is_none = false }

pub data Mark { at: Size, title: Text }

// The lists may be in any order, and cuts and silences may overlap.
pub data Job {
  sample_rate: SampleRate,
  recording: Recording,
  cuts: List<Span> = [],
  inserts: List<Insert> = [],
  chapters: List<Mark> = [],
  silences: List<Span> = [],
}
  where cuts.all(cut => cut.end <= recording.samples), "a cut goes past the end of the recording",
    inserts.all(insert => insert.at <= recording.samples),
    "an insert is past the end of the recording",
    chapters.all(mark => mark.at < recording.samples),
    "a chapter mark is past the recording's last sample",
    silences.all(silence => silence.end <= recording.samples),
    "a silence goes past the end of the recording"

pub Job is Json

// Unknown names are refused, since a misspelled "cuts" would publish what was meant to be cut.
pub fn parse(source: [u8]) -> Job { json.decode_strict<Job>(source) }

// A name is sent to a helper as JSON, which can't hold bytes that aren't UTF-8.
pub data FolderNotUtf8 {}

// Returns the job that was read from `path`, with each file named as a helper has to open it.
pub fn Job.located_at(self, path: Str) -> Job {
  // Every name is located, and nothing else about the edit changes.
  claim if succeeds {
    identical(result, Job { ..self, recording: result.recording, inserts: result.inserts })
      and result.recording == Recording { ..@recording, file: locate(@recording.file, path) }
      and result.inserts.size == @inserts.size
      and every i, insert in @inserts {
        result.inserts[i] == Insert { ..insert, file: locate(insert.file, path) }
      }
  }

  var located = self
  located.recording.file = locate(@recording.file, path)
  for edit insert in located.inserts { insert.file = locate(insert.file, path) }
  located
}

// Nothing is tidied, since `ep2/..` isn't the working folder if ep2 is a link.
fn locate(name: FileName, job_path: Str) -> FileName {
  if name.starts_with("/") or name.contains("://") or is_piped(job_path) { return name }

  (folder, some(_)) = job_path.cut_last('/') else return name
  if system.raw_name_bytes(folder) != folder.bytes { fail FolderNotUtf8 {} }
  "{folder}/{name}"
}

fn is_piped(job_path: Str) -> Bool {
  job_path == "/dev/stdin"
    or job_path.starts_with("/dev/fd/")
    or job_path.starts_with("/proc/self/fd/")
}
