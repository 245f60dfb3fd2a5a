import ./job { Recording }
import ./model { Sample, Sketch }

const take_of_100 = Job { sample_rate: 1, recording: Recording { file: "take.wav", samples: 100 } }

fn played(clips: [Clip]) -> List<Sample> {
  clips.flat_map(clip => model.samples_of(clip.source.file(), clip.span.start, clip.span.end))
}

fn layout(edits: Job) -> Text {
  Timeline.of(edits).segments
    .map(each => "{each.at}: {each.clip.source.file()} {each.clip.span.start}-{each.clip.span.end}")
    .join(", ")
}

test "the timeline plays what the model does" (sketch: Sketch) {
  expected = model.episode(sketch.job())
  segments = Timeline.of(sketch.job()).segments catch :nothing_left { [] }
  expect played(segments.map(segment => segment.clip)) == expected
}

test "each sample is in the model's stretch" (sketch: Sketch) {
  episode = Timeline.of(sketch.job()) catch :nothing_left { return }
  for stretch in model.stretches(sketch.job()) {
    for position in stretch.start..stretch.end { expect episode.stretch_at(position) == stretch }
  }
}

test "cuts may overlap, and an insert inside one plays where the cut was" {
  edits = Job {
    ..take_of_100,
    cuts: [Span { start: 30, end: 50 }, Span { start: 20, end: 40 }],
    inserts: [
      Insert { at: 100, file: "outro", samples: 3 },
      Insert { at: 35, file: "second", samples: 5 },
      Insert { at: 25, file: "first", samples: 2 },
    ],
  }

  expect layout(edits)
    == "0: take.wav 0-20, 20: first 0-2, 22: second 0-5, 27: take.wav 50-100, 77: outro 0-3"
}

test "an episode can't be empty, or too long to count" {
  expect layout(Job { ..take_of_100, cuts: [Span { start: 0, end: 100 }] }) fails :nothing_left
  huge = Insert { at: 0, file: "huge", samples: 1 << 56 }
  expect layout(Job { ..take_of_100, inserts: [huge] }) fails :too_long
}
