// The edited timeline, which says where each sample of the episode comes from.
import ./job { FileName, Insert, Job }
import ./span { Span }

pub type Source = recording(FileName) | insert(Insert)

pub fn Source.file(self) -> Str {
  match self {
    :recording(file) => file
    :insert(insert) => insert.file
  }
}

// Some samples of one file. The span counts that file's samples.
pub data Clip { source: Source, span: Span }

// A clip, and the position in the episode at which it starts to play.
pub data Segment { at: Size, clip: Clip }

pub fn Segment.end(self) -> Int { @at + @clip.span.size() }
pub fn Segment.is_recorded(self) -> Bool { @clip.source is :recording(_) }

// An insert that's leveled apart from the rest, and the span of the episode that it plays in.
pub data Apart { span: Span, insert: Insert }

pub table EditError | message: LogLine {
  nothing_left      | "the cuts leave nothing of the episode"
  too_long          | "the episode has more samples than can be counted"
}

// Where a clip begins and ends in the recording. An insert takes up no room there.
pub spec fn place_of(clip: Clip) -> (Int, Int) {
  if clip.source is :insert(insert) {
    (insert.at, insert.at)
  } else {
    (clip.span.start, clip.span.end)
  }
}

pub spec fn plays(segments: [Segment], sample: Int) -> Bool {
  any segment in segments {
    segment.is_recorded() and segment.clip.span.start <= sample < segment.clip.span.end
  }
}

pub spec fn inserted(segments: [Segment]) -> [Clip] {
  segments.filter(segment => not segment.is_recorded()).map(segment => segment.clip)
}

pub type Timeline {
  pub readonly segments: List<Segment> = [],
  pub readonly size: Size = 0,
  // The segments without the inserts, so that a sample of the recording can be found quickly.
  recorded: List<Segment> = [],
  pub readonly apart: List<Apart> = [],
}
  claim @recorded == @segments.filter(segment => segment.is_recorded())
  claim every j in 0..@recorded.size {
    every i in 0..j { @recorded[i].clip.span.end <= @recorded[j].clip.span.start }
  }

  // The inserts that are apart are all those whose level is "own" or "keep", where they play.
  claim @apart.map(each => (Int(each.span.start), Int(each.span.end), Source.insert(each.insert)))
    == @segments
      .filter(each => each.clip.source is :insert(insert) and insert.level is :own | :keep)
      .map(each => (Int(each.at), each.end(), each.clip.source))
  claim every each in @apart { each.span.end <= @size }
  claim every j in 0..@apart.size {
    every i in 0..j { @apart[i].span.end <= @apart[j].span.start }
  }

  // Each segment starts where the one before it ends.
  claim every i, segment in @segments {
    segment.at == if i == 0 { 0 } else { @segments[i - 1].end() }
  }
  claim @size == if @segments.is_empty() { 0 } else { @segments[@segments.size - 1].end() }
  claim every segment in @segments { segment.end() <= @size }

  // No sample of the recording plays twice or out of order, and each insert is at its place.
  claim every j in 0..@segments.size {
    every i in 0..j {
      place_of(@segments[i].clip).1 <= place_of(@segments[j].clip).0
    }
  }

pub fn Timeline.of(edits: Job) -> Timeline {
  // A sample plays if, and only if, it's in the recording and no cut has it.
  claim if succeeds {
    every sample: Int {
      plays(result.segments, sample)
        == (0 <= sample < edits.recording.samples and not span.covers(edits.cuts, sample))
    }
  }

  // What's played of the recording comes from the job's file.
  claim if succeeds {
    every segment in result.segments {
      if segment.clip.source is :recording(file) { file == edits.recording.file }
    }
  }

  // Each insert plays once, and whole.
  claim if succeeds {
    is_permutation(inserted(result.segments), edits.inserts.map(insert => whole(insert)))
  }

  claim if succeeds { result.size > 0 }

  recording = Source.recording(edits.recording.file)
  inserts = edits.inserts.sorted_by(insert => insert.at)
  kept_spans = span.gaps(edits.cuts, edits.recording.samples)
  var timeline = Timeline {}, next: Size = 0
  for at, kept in kept_spans {
    invariant next <= inserts.size
    invariant inserted(timeline.segments) == inserts[..next].map(insert => whole(insert))
    invariant at == kept_spans.size or timeline.reached() <= kept_spans[at].start
    invariant next == inserts.size or timeline.reached() <= inserts[next].at
    invariant every sample: Int {
      plays(timeline.segments, sample) == span.covers(kept_spans[..at], sample)
    }

    var start = kept.start
    while next < inserts.size and inserts[next].at < kept.end {
      invariant next <= inserts.size and kept.start <= start < kept.end
      invariant inserted(timeline.segments) == inserts[..next].map(insert => whole(insert))
      invariant timeline.reached() <= start
      invariant next == inserts.size or timeline.reached() <= inserts[next].at
      invariant every sample: Int {
        plays(timeline.segments, sample)
          == (span.covers(kept_spans[..at], sample) or kept.start <= sample < start)
      }

      insert = inserts[next]
      if start < insert.at {
        timeline.add(Clip { source: recording, span: Span { start, end: insert.at } })
        start = insert.at
      }

      timeline.add(whole(insert))
      next += 1
    }

    timeline.add(Clip { source: recording, span: Span { start, end: kept.end } })
  }

  for at in next..inserts.size {
    invariant inserted(timeline.segments) == inserts[..at].map(insert => whole(insert))
    invariant at == inserts.size or timeline.reached() <= inserts[at].at
    invariant every sample: Int {
      plays(timeline.segments, sample) == span.covers(kept_spans, sample)
    }

    timeline.add(whole(inserts[at]))
  }

  proof permutation_map(inserts, edits.inserts, insert => whole(insert))
  if timeline.size == 0 { fail EditError.nothing_left }
  timeline
}

fn whole(insert: Insert) -> Clip {
  claim result.source == :insert(insert)
    and result.span.start == 0
    and result.span.end == insert.samples

  Clip { source: :insert(insert), span: Span { start: 0, end: insert.samples } }
}

// How far into the recording the timeline has got.
spec fn Timeline.reached(self) -> Int {
  if @segments.is_empty() { 0 } else { place_of(@segments[@segments.size - 1].clip).1 }
}

fn Timeline.add(edit self, clip: Clip) {
  proved require @reached() <= place_of(clip).0
  claim if succeeds {
    @segments == old @segments + [Segment { at: old @size, clip }]
  }

  end = Size.of(@size + clip.span.size()) else fail EditError.too_long
  segment = Segment { at: @size, clip }
  if segment.is_recorded() { @recorded.push(segment) }
  if clip.source is :insert(insert) and insert.level is not :episode {
    @apart.push(Apart { span: Span { start: @size, end }, insert })
  }

  @segments.push(segment)
  @size = end
}

// Whether a span has nothing of an insert that's apart, or else has nothing but that insert.
pub spec fn Timeline.is_unmixed(self, part: Span) -> Bool {
  every each in @apart { each.span.contains(part) or not each.span.overlaps(part) }
}

// Whether two positions are in the same insert that's apart, or are both in the rest.
pub spec fn Timeline.levels_together(self, first: Int, second: Int) -> Bool {
  every each in @apart { each.span.has(first) == each.span.has(second) }
}

// Whether the episode, or an insert that's apart, starts or ends here.
pub spec fn Timeline.is_border(self, position: Int) -> Bool {
  position == 0
    or position == @size
    or any each in @apart { position == each.span.start or position == each.span.end }
}

// Returns the index in `apart` of the first insert that hasn't ended by `position`, which is past
// the last if they all have, and whether it's playing there.
fn Timeline.next_apart(self, position: Size) -> (Size, Bool) {
  next = @apart.partition_point(each => each.span.end <= position)
  (next, @apart.get(next) is some(each) and each.span.has(position))
}

// Returns the index in `apart` of the insert that plays at `position`, or none if the rest does.
pub fn Timeline.find_apart(self, position: Size) -> Size? {
  claim if result is some(found) { found < @apart.size }
  claim every i, each in @apart { each.span.has(position) == (result == i) }

  (next, is_playing) = @next_apart(position)
  if is_playing { next } else { none }
}

// Returns the insert that's apart, or the unbroken run of the rest, that plays at `position`.
pub fn Timeline.stretch_at(self, position: Size) -> Span {
  require position < @size
  claim result.has(position) and result.end <= @size and @is_unmixed(result)
  claim @is_border(result.start) and @is_border(result.end)

  (next, is_playing) = @next_apart(position)
  if is_playing { return @apart[next].span }
  Span {
    start: if next == 0 { 0 } else { @apart[next - 1].span.end },
    end: if next == @apart.size { @size } else { @apart[next].span.start },
  }
}

// Whether the first sample of the recording that's kept, from `mark` on, plays at `position`.
pub spec fn Timeline.is_next_kept(self, mark: Int, position: Int) -> Bool {
  any segment in @segments {
    sample = segment.clip.span.start + (position - segment.at)
    segment.is_recorded()
      and segment.at <= position < segment.end()
      and mark <= sample
      and every skipped in mark..sample { not plays(@segments, skipped) }
  }
}

pub spec fn Timeline.keeps_any_from(self, mark: Int) -> Bool {
  any segment in @segments { segment.is_recorded() and mark < segment.clip.span.end }
}

// Returns the position in the episode of the recording's sample `mark`, or if that was cut, of the
// next one that's kept.
pub fn Timeline.next_kept(self, mark: Size) -> Size? {
  claim (result is not none) == @keeps_any_from(mark)
  claim if result is some(position) { position < @size and @is_next_kept(mark, position) }

  segment = try @recorded.get(@recorded.partition_point(each => each.clip.span.end <= mark))
  segment.at + max(mark - segment.clip.span.start, 0)
}

// Returns where in the episode the kept parts of a span of the recording play, in order.
pub fn Timeline.locate(self, wanted: Span) -> List<Span> {
  claim every part in result { part.end <= @size }

  var found = List<Span>()
  for segment in @recorded[
    @recorded.partition_point(each => each.clip.span.end <= wanted.start)..
  ] {
    part = segment.clip.span.shared_with(wanted) else break
    start = segment.at + (part.start - segment.clip.span.start)
    found.push(Span { start, end: start + part.size() })
  }

  found
}

pub spec data Sample { source: Source, index: Int }

pub spec fn Clip.samples(self) -> [Sample] {
  range_list(@span.start, @span.end).map(index => Sample { source: @source, index })
}

// What's heard if the clips are played one after another.
pub spec fn samples_of(clips: [Clip]) -> [Sample] { clips.flat_map(clip => clip.samples()) }

pub spec fn Timeline.samples(self) -> [Sample] {
  @segments.flat_map(segment => segment.clip.samples())
}

// Returns the clips that play a span of the episode.
pub fn Timeline.excerpt(self, wanted: Span) -> List<Clip> {
  require wanted.end <= @size
  claim @samples().size == @size and samples_of(result) == @samples()[wanted.start..wanted.end]

  proof segments_play_at_their_positions(self)
  var clips = List<Clip>(), reached = wanted.start
  var next = @segments.partition_point(segment => segment.end() <= wanted.start)
  while reached < wanted.end {
    invariant reached == wanted.end
      or (next < @segments.size and @segments[next].at <= reached < @segments[next].end())
    invariant samples_of(clips) == @samples()[wanted.start..reached]

    segment = @segments[next]
    size = min(segment.end(), wanted.end) - reached
    start = segment.clip.span.start + (reached - segment.at)
    clip = Clip { source: segment.clip.source, span: Span { start, end: start + size } }
    prove clip.samples() == @samples()[reached..reached + size]
    clips.push(clip)
    reached += size
    next += 1
  }

  clips
}

proof fn segments_play_at_their_positions(timeline: Timeline) {
  claim timeline.samples().size == timeline.size
  claim every segment in timeline.segments {
    timeline.samples()[segment.at..segment.end()] == segment.clip.samples()
  }

  prefix_plays_at_its_positions(timeline, timeline.segments.size)
}

proof fn prefix_plays_at_its_positions(timeline: Timeline, count: Int) {
  require 0 <= count <= timeline.segments.size

  spec played = timeline.segments[..count].flat_map(segment => segment.clip.samples())
  claim played.size == if count == 0 { 0 } else { timeline.segments[count - 1].end() }
  claim every i in 0..count {
    segment = timeline.segments[i]
    segment.end() <= played.size and played[segment.at..segment.end()] == segment.clip.samples()
  }

  if count > 0 { prefix_plays_at_its_positions(timeline, count - 1) }
}
