// The job file, which describes a recording and how it's to be edited. Every position in it counts
// samples of the recording as it was before the edit.
import json { Json }
import ./span { Span }

pub type SampleRate = Int where 1 <= it <= 0xffff_ffff  // This is what a WAV header can hold.
pub type Length = Size where it > 0
pub type FileName = Text where not it.is_empty(), "can't be empty"

// A file's name is only passed on to the helpers. This program never opens it.
pub data Recording { file: FileName, samples: Length }

// All of another file, which plays just before the recording's sample `at`.
pub data Insert { at: Size, file: FileName, samples: Length }

pub data Mark { at: Size, title: Text }

// The lists may be in any order, and cuts and silences may overlap.
pub data Job {
  sample_rate: SampleRate,
  recording: Recording,
  cuts: List<Span> = [],
  inserts: List<Insert> = [],
  chapters: List<Mark> = [],
  silences: List<Span> = [],
}
  where cuts.all(cut => cut.end <= recording.samples), "a cut goes past the end of the recording",
    inserts.all(insert => insert.at <= recording.samples),
    "an insert is past the end of the recording",
    chapters.all(mark => mark.at < recording.samples),
    "a chapter mark is past the recording's last sample",
    silences.all(silence => silence.end <= recording.samples),
    "a silence goes past the end of the recording"

pub Job is Json

// Unknown names are refused, since a misspelled "cuts" would publish what was meant to be cut.
pub fn parse(source: [u8]) -> Job { json.decode_strict<Job>(source) }
