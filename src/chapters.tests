import ./job { Insert, Job, Recording }
import ./model { Sketch }
import ./span { Span }

test clock_time {
  0, 48_000                   => "00:00:00.000"
  47_999, 48_000              => "00:00:00.999"
  44_100 * 3723 + 441, 44_100 => "01:02:03.010"
  100 * 3600, 1               => "100:00:00.000"
  1 << 56, 0xffff_ffff        => "4660:20:16.003"
}

test "marks move as the model's do" (sketch: Sketch) {
  edits = sketch.job()
  episode = Timeline.of(edits) catch :nothing_left { return }
  corrected = correct(edits.chapters, episode, 1)
  for mark in edits.chapters {
    expected = model.chapter_position(edits, mark.at)
    expect corrected.chapters.first_where(chapter => chapter.title == mark.title)?.at == expected
    expect corrected.dropped.has(mark) == (expected is none)
  }

  expect corrected.chapters.map(chapter => chapter.at).is_sorted()
}

test "marks in one cut keep their order, and a mark in the last cut is dropped" {
  episode = Timeline.of(Job {
    sample_rate: 10,
    recording: Recording { file: "take.wav", samples: 100 },
    cuts: [Span { start: 20, end: 40 }, Span { start: 90, end: 100 }],
    inserts: [
      Insert { at: 0, file: "intro", samples: 5 },
      Insert { at: 100, file: "outro", samples: 5 },
    ],
  })

  marks = [
    Mark { at: 90, title: "Lost" },
    Mark { at: 39, title: "Late" },
    Mark { at: 20, title: "Early" },
    Mark { at: 0, title: "Start" },
  ]
  expect correct(marks, episode, 10) == Corrected {
    chapters: [
      Chapter { at: 5, time: "00:00:00.500", title: "Start" },
      Chapter { at: 25, time: "00:00:02.500", title: "Early" },
      Chapter { at: 25, time: "00:00:02.500", title: "Late" },
    ],
    dropped: [Mark { at: 90, title: "Lost" }],
  }
}
