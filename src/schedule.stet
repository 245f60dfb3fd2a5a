// Keeps track of which spans of the episode are waiting, being worked on and finished.
import ./job { Length }
import ./span { Span }

type Stage = waiting | running | finished
data Entry { span: Span, stage: Stage }

pub type Schedule {
  entries: List<Entry>,
  pub readonly size: Size,
  pub readonly running: Size = 0,
  // No entry before this one is waiting.
  cursor: Size = 0,
}
  // However the spans are subdivided, each sample of the episode is in exactly one.
  claim span.make_up(@entries.map(entry => entry.span), @size)
  claim @running == @entries.count(entry => entry.stage is :running)
  claim @cursor <= @entries.size and every i in 0..@cursor { @entries[i].stage is not :waiting }

pub spec fn Schedule.has_finished(self, wanted: Span) -> Bool {
  any entry in @entries { entry.span == wanted and entry.stage is :finished }
}

pub fn Schedule.new(spans: [Span], size: Length) -> Schedule {
  proved require span.make_up(spans, size)
  claim result.size == size
  claim every each: Span { not result.has_finished(each) }

  Schedule { entries: spans.map(each => Entry { span: each, stage: :waiting }), size }
}

// Starts the earliest span that's waiting. That puts the halves of one that timed out first, so a
// helper that always hangs is given up on after a few rounds, and not after every span has had
// them.
pub fn Schedule.start_next(edit self) -> Span? {
  claim @size == old @size
  claim @running == old @running + if result is none { 0 } else { 1 }
  claim if result is none { @entries.all(entry => entry.stage is not :waiting) }
  claim every each: Span { @has_finished(each) == (old self).has_finished(each) }

  next = @cursor + try @entries[@cursor..].find_where(entry => entry.stage is :waiting)
  @entries[next].stage = :running
  @running += 1
  @cursor = next + 1
  @entries[next].span
}

pub fn Schedule.finish(edit self, started: Span) {
  claim @size == old @size and @running == old @running - 1
  claim every each: Span {
    @has_finished(each) == (each == started or (old self).has_finished(each))
  }

  @entries[@find_running(started)].stage = :finished
  @running -= 1
}

// Replaces a running span with two that are waiting.
pub fn Schedule.subdivide(edit self, started: Span, seam: Size) {
  require started.start < seam < started.end
  claim @size == old @size and @running == old @running - 1
  claim every each: Span { @has_finished(each) == (old self).has_finished(each) }

  at = @find_running(started)
  @entries[at] = Entry { span: Span { start: started.start, end: seam }, stage: :waiting }
  @entries.insert(at + 1, Entry { span: Span { start: seam, end: started.end }, stage: :waiting })

  @running -= 1
  @cursor = min(@cursor, at)
}

fn Schedule.find_running(self, started: Span) -> Size {
  claim result < @entries.size
    and @entries[result].span == started
    and @entries[result].stage is :running

  at = @entries.partition_point(entry => entry.span.start < started.start)
  if @entries.get(at) is some(entry) and entry.span == started and entry.stage is :running {
    return at
  }

  panic("only a running span can end")
}

// Returns the spans in order, or none if any is still unfinished.
pub fn Schedule.finished_spans(self) -> List<Span>? {
  claim (result is not none) == @entries.all(entry => entry.stage is :finished)
  claim if result is some(all) {
    span.make_up(all, @size) and every each in all { @has_finished(each) }
  }

  if @entries.any(entry => entry.stage is not :finished) { return none }
  @entries.map(entry => entry.span)
}
