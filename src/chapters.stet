// Moves chapter marks from the recording to the edited episode.
import json { Json }
import ./job { Mark, SampleRate }
import ./timeline { Timeline }

// `at` counts samples of the episode, and `time` is the same point as HH:MM:SS.mmm.
pub data Chapter { at: Size, time: Text, title: Text }

pub Chapter is Json

// A mark is dropped if all of the recording is cut from there on.
pub data Corrected { chapters: List<Chapter> = [], dropped: List<Mark> = [] }

spec fn is_accounted_for(mark: Mark, corrected: Corrected, episode: Timeline) -> Bool {
  if episode.keeps_any_from(mark.at) {
    any chapter in corrected.chapters {
      chapter.title == mark.title and episode.is_next_kept(mark.at, chapter.at)
    }
  } else {
    corrected.dropped.has(mark)
  }
}

// Returns the chapters in the order of their marks in the recording.
pub fn correct(marks: [Mark], episode: Timeline, rate: SampleRate) -> Corrected {
  // Each mark moves to the next kept sample, if there is one, and is reported if there isn't.
  claim every mark in marks { is_accounted_for(mark, result, episode) }
  claim result.chapters.size + result.dropped.size == marks.size

  // Nobody can skip to a chapter that's past the end of the episode.
  claim every chapter in result.chapters { chapter.at < episode.size }

  var corrected = Corrected {}
  sorted = marks.sorted_by(mark => mark.at)
  for i, mark in sorted {
    invariant every done in sorted[..i] { is_accounted_for(done, corrected, episode) }

    if episode.next_kept(mark.at) is some(at) {
      corrected.chapters.push(Chapter { at, time: clock_time(at, rate), title: mark.title })
    } else {
      corrected.dropped.push(mark)
    }
  }

  corrected
}

// Rounds down, so that a player which seeks to this time doesn't miss the chapter's first sample.
fn clock_time(position: Size, rate: SampleRate) -> Text {
  seconds = position / rate
  milliseconds = position % rate * 1000 / rate
  whole =
    "{(seconds / 3600).zero_pad(2)}:{(seconds / 60 % 60).zero_pad(2)}:{(seconds % 60).zero_pad(2)}"
  "{whole}.{milliseconds.zero_pad(3)}"
}
