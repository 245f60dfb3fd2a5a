// Chooses where to divide the episode. A seam is least likely to be heard in a silence.
import ./job { Job, Length }
import ./span { Span }
import ./timeline { Timeline }

// Returns the job's silences as ascending spans of the episode, without what was cut of them.
pub fn silences_in(episode: Timeline, edits: Job) -> List<Span> {
  // Rule 12 in NOTES.md: something else plays between any two, so silence that plays unbroken
  // counts as one.
  claim span.are_separate(result)

  // Merging them first too keeps those that overlap from being located again and again.
  recorded = span.merged(edits.silences, edits.recording.samples)
  span.merged(recorded.flat_map(silence => episode.locate(silence)), episode.size)
}

// Divides each stretch of the episode into spans of about `usual` samples.
pub fn divide(episode: Timeline, usual: Length, silences: [Span]) -> List<Span> {
  proved require episode.size > 0
  claim span.make_up(result, episode.size)
  claim every each in result { 2 * each.size() <= 3 * usual and episode.is_unmixed(each) }

  var spans = List<Span>(), start: Size = 0
  while start < episode.size {
    invariant if spans.is_empty() { start == 0 } else { span.make_up(spans, start) }

    stretch = episode.stretch_at(start)

    // A stretch's last span may be half as long again, so that no sliver is left over.
    is_last = stretch.end - start <= usual + usual / 2
    end = if is_last { stretch.end } else { seam_near(start + usual, usual / 4, silences) }
    spans.push(Span { start, end })
    start = end
  }

  spans
}

// Returns where to divide a span in two, or none if it has no more than `shortest` samples.
pub fn halfway(whole: Span, shortest: Length, silences: [Span]) -> Size? {
  claim (result is none) == (whole.size() <= shortest)
  claim if result is some(seam) { whole.start < seam < whole.end }

  if whole.size() <= shortest { return none }
  half = whole.size() / 2
  seam_near(whole.start + half, half / 2, silences)
}

// Returns a position in the silence that's nearest to `ideal`, if there's one within `reach`, and
// otherwise `ideal`. The silences have to be ascending.
fn seam_near(ideal: Size, reach: Size, silences: [Span]) -> Size {
  require reach <= ideal
  claim ideal - reach <= result <= ideal + reach

  window = Span { start: ideal - reach, end: ideal + reach + 1 }
  next = silences.partition_point(silence => silence.end <= ideal)
  neighbors = silences[max(next - 1, 0)..min(next + 1, silences.size)]
  in_reach = neighbors.filter_map(silence => silence.shared_with(window))
  nearest = in_reach.min_by(silence => distance(silence, ideal)) else return ideal
  nearest.start + nearest.size() / 2
}

fn distance(silence: Span, position: Size) -> Int {
  max(max(silence.start - position, position - (silence.end - 1)), 0)
}
