import ./job { Recording }
import ./model { Extent, Sketch }

// Where an episode that has nothing apart is divided.
fn seams(size: Length, usual: Length, silences: [(Size, Size)]) -> List<Int> {
  recording = Recording { file: "take.wav", samples: size }
  episode = Timeline.of(Job { sample_rate: 1, recording }) catch _ { panic("nothing is cut") }
  spans = divide(episode, usual, silences.map(((start, end)) => Span { start, end }))
  spans[1..].map(each => each.start)
}

test seams {
  150, 100, []                     => []
  151, 100, []                     => [100]
  420, 100, []                     => [100, 200, 300]
  3, 1, []                         => [1, 2]
  300, 100, [(80, 90)]             => [85, 185]
  200, 100, [(80, 90), (104, 108)] => [106]
  200, 100, [(90, 98), (110, 120)] => [94]
  200, 100, [(60, 75), (126, 140)] => [100]
  200, 100, [(0, 85)]              => [80]
}

test "each stretch is divided as a whole episode would be" (sketch: Sketch, usual: Extent) {
  edits = sketch.job()
  episode = Timeline.of(edits) catch :nothing_left { return }
  silences = silences_in(episode, edits)
  var ends = List<Int>()
  for stretch in model.stretches(edits) {
    own_silences = silences
      .filter_map(silence => silence.shared_with(stretch))
      .map(silence => (Size(silence.start - stretch.start), Size(silence.end - stretch.start)))
    for seam in seams(stretch.size(), usual, own_silences) { ends.push(stretch.start + seam) }
    ends.push(stretch.end)
  }

  expect divide(episode, usual, silences).map(each => Int(each.end)) == ends
}

test "the silences are found wherever the model plays them" (sketch: Sketch) {
  edits = sketch.job()
  silences = silences_in(Timeline.of(edits) catch :nothing_left { return }, edits)
  for position, sample in model.episode(edits) {
    expect silences.any(silence => silence.has(position)) == model.is_silent(edits, sample)
  }

  for i in 1..silences.size { expect silences[i - 1].end < silences[i].start }
}

test "a seam is in a silence whenever one is in reach" (sketch: Sketch) {
  edits = sketch.job()
  silences = span.merged(edits.silences, edits.recording.samples)
  for ideal in 4..40 {
    seam = seam_near(ideal, 4, silences)
    if edits.silences.any(silence => silence.start <= ideal + 4 and ideal - 4 < silence.end) {
      expect edits.silences.any(silence => silence.has(seam))
    } else {
      expect seam == ideal
    }
  }
}

test "each seam is where the model puts it, from the silence that plays" (
  sketch: Sketch,
  usual: Extent,
) {
  edits = sketch.job()
  episode = Timeline.of(edits) catch :nothing_left { return }
  silences = silences_in(episode, edits)
  stretches = model.stretches(edits)
  for piece in divide(episode, 2 * usual, silences) {
    if not stretches.any(stretch => stretch.end == piece.end) {
      expect piece.end == model.seam(edits, piece.start + 2 * usual, usual / 2)
    }
  }

  // What's left of a stretch, from anywhere in it, may be a piece that times out.
  for stretch in stretches {
    for start in stretch.start..stretch.end - 1 {
      half = (stretch.end - start) / 2
      expect halfway(Span { start, end: stretch.end }, 1, silences).map(seam => Int(seam))
        == model.seam(edits, start + half, half / 2)
    }
  }
}

test "a pause that a cut has shortened has its seam in the middle" {
  edits = Job {
    sample_rate: 8000,
    recording: Recording { file: "take.wav", samples: 4_800_000 },
    cuts: [Span { start: 2_416_080, end: 2_432_080 }],
    silences: [Span { start: 2_416_000, end: 2_440_000 }],
  }

  episode = Timeline.of(edits)
  expect divide(episode, 2_400_000, silences_in(episode, edits))[1].start == 2_420_000
}

test "a span is halved at a silence, until it's too short" {
  whole = Span { start: 100, end: 200 }
  expect halfway(whole, 99, []) == 150
  expect halfway(whole, 99, [Span { start: 130, end: 134 }]) == 132
  expect halfway(whole, 100, []) is none
  expect halfway(Span { start: 7, end: 9 }, 1, [Span { start: 7, end: 8 }]) == 8
}

test "the longest episode can be divided" {
  size = 1 << 56
  expect seams(size, size, []).is_empty() and seams(size, size / 2, []) == [size / 2]
  expect halfway(Span { start: size - 4, end: size }, 1, []) == size - 2
}
