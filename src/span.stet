// Runs of consecutive samples.
import json { Json }

// The samples from `start` up to `end`, which isn't included.
pub data Span { start: Size, end: Size } where start < end, "has to end after it starts"

pub Span is Json

pub fn Span.size(self) -> Size { @end - @start }

pub fn Span.has(self, sample: Int) -> Bool { @start <= sample < @end }

pub spec fn Span.contains(self, other: Span) -> Bool { @start <= other.start and other.end <= @end }

pub spec fn Span.overlaps(self, other: Span) -> Bool { @start < other.end and other.start < @end }

pub spec fn covers(spans: [Span], sample: Int) -> Bool {
  any span in spans { span.start <= sample < span.end }
}

// Whether they're ascending, and no two even touch.
pub spec fn are_separate(spans: [Span]) -> Bool {
  every j in 0..spans.size {
    every i in 0..j { spans[i].end < spans[j].start }
  }
}

// Returns what `spans` leave of the first `size` samples. They may overlap, and be in any order.
pub fn gaps(spans: [Span], size: Size) -> List<Span> {
  proved require spans.all(span => span.end <= size)
  claim are_separate(result)
  claim every gap in result { gap.end <= size }
  claim every sample in 0..size { covers(result, sample) == not covers(spans, sample) }

  sorted = spans.sorted_by(span => span.start)
  var found = List<Span>(), reached: Size = 0
  for at, span in sorted {
    invariant every gap in found { gap.end < reached }
    invariant every done in sorted[..at] { done.end <= reached }
    invariant every gap in found {
      every later in sorted[at..] { gap.end <= later.start }
    }

    invariant every sample in 0..reached {
      covers(found, sample) == not covers(sorted[..at], sample)
    }

    if reached < span.start { found.push(Span { start: reached, end: span.start }) }
    reached = max(reached, span.end)
  }

  if reached < size { found.push(Span { start: reached, end: size }) }
  found
}

// Returns the samples of `spans` as ascending spans that neither overlap nor touch.
pub fn merged(spans: [Span], size: Size) -> List<Span> {
  proved require spans.all(span => span.end <= size)

  gaps(gaps(spans, size), size)
}

pub fn Span.shared_with(self, other: Span) -> Span? {
  start = max(@start, other.start)
  end = min(@end, other.end)
  if start < end { Span { start, end } } else { none }
}

// Whether the spans make up the first `size` samples, in order, with no gap and no overlap.
pub spec fn make_up(spans: [Span], size: Int) -> Bool {
  not spans.is_empty()
    and spans[0].start == 0
    and spans[spans.size - 1].end == size
    and every i in 1..spans.size { spans[i].start == spans[i - 1].end }
}
