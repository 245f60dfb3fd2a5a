import ./division
import ./job { Insert, Job, Recording }
import ./model { Extent, Place, Sketch }

test "the trimmed pieces play what the model does" (sketch: Sketch, usual: Extent, overlap: Place) {
  edits = sketch.job()
  episode = Timeline.of(edits) catch :nothing_left { return }
  spans = division.divide(episode, usual, division.silences_in(episode, edits))
  finished =
    spans.map(kept => Finished<Piece> { span: kept, outcome: Piece.of(episode, kept, overlap) })
  var joined = List<model.Sample>()
  for piece in to_join(episode, finished) {
    samples = piece.clips.flat_map(
      clip => model.samples_of(clip.source.file(), clip.span.start, clip.span.end)
    )
    expect samples.size == piece.samples and joined.size == piece.kept.start
    joined.extend(samples[piece.trim_start..samples.size - piece.trim_end])
  }

  expect joined == model.episode(edits)
}

test "an overlap reaches across a cut and into an insert, but not past the episode's ends" {
  ad = Insert { at: 50, file: "ad", samples: 10 }
  episode = Timeline.of(Job {
    sample_rate: 1,
    recording: Recording { file: "take", samples: 60 },
    cuts: [Span { start: 10, end: 30 }],
    inserts: [ad],
  })

  expect Piece.of(episode, Span { start: 12, end: 28 }, 5) == Piece {
    kept: Span { start: 12, end: 28 },
    clips: [
      Clip { source: :recording("take"), span: Span { start: 7, end: 10 } },
      Clip { source: :recording("take"), span: Span { start: 30, end: 50 } },
      Clip { source: :insert(ad), span: Span { start: 0, end: 3 } },
    ],
    samples: 26,
    trim_start: 5,
    trim_end: 5,
  }

  near_both_ends = Piece.of(episode, Span { start: 2, end: 49 }, 5)
  expect (near_both_ends.trim_start, near_both_ends.trim_end, near_both_ends.samples) == (2, 1, 50)
}

test "an overlap stops at both ends of an insert that's apart, from either side" {
  ad = Insert { at: 20, file: "ad", samples: 10, level: each(:own, :keep) }
  episode = Timeline.of(Job {
    sample_rate: 1,
    recording: Recording { file: "take", samples: 40 },
    inserts: [ad],
  })

  (start, end, trims) = each((10, 18, (5, 2)), (21, 27, (1, 3)), (30, 40, (0, 5)))
  piece = Piece.of(episode, Span { start, end }, 5)
  expect (Int(piece.trim_start), Int(piece.trim_end)) == trims and piece.clips.size == 1
}
