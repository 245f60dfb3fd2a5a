// Keeps track of which spans of the episode are waiting, being worked on and finished.
import ./job { Length }
import ./span { Span }

pub data Finished<T> { span: Span, outcome: T }

type Stage<T> = waiting | running | finished(T)
data Entry<T> { span: Span, stage: Stage<T> }

pub type Schedule<T> {
  entries: List<Entry<T>>,
  pub readonly size: Size,
  pub readonly running: Size = 0,
  // No entry before this one is waiting.
  cursor: Size = 0,
}
  // However the spans are subdivided, each sample of the episode is in exactly one.
  claim span.make_up(@entries.map(entry => entry.span), @size)
  claim @running == @entries.count(entry => entry.stage is :running)
  claim @cursor <= @entries.size and every i in 0..@cursor { @entries[i].stage is not :waiting }

pub fn Schedule.new<T>(spans: [Span], size: Length) -> Schedule<T> {
  proved require span.make_up(spans, size)
  claim result.size == size

  Schedule<T> { entries: spans.map(each => Entry<T> { span: each, stage: :waiting }), size }
}

// Starts the earliest span that's waiting. That puts the halves of one that timed out first, so a
// helper that always hangs is given up on after a few rounds, and not after every span has had
// them.
pub fn Schedule.start_next<T>(edit self) -> Span? {
  claim @size == old @size
  claim @running == old @running + if result is none { 0 } else { 1 }
  claim if result is none { @entries.all(entry => entry.stage is not :waiting) }

  next = @cursor + try @entries[@cursor..].find_where(entry => entry.stage is :waiting)
  @entries[next].stage = :running
  @running += 1
  @cursor = next + 1
  @entries[next].span
}

pub fn Schedule.finish<T>(edit self, started: Span, take outcome: T) {
  claim @size == old @size and @running == old @running - 1

  @entries[@find_running(started)].stage = :finished(outcome)
  @running -= 1
}

// Replaces a running span with two that are waiting.
pub fn Schedule.subdivide<T>(edit self, started: Span, seam: Size) {
  require started.start < seam < started.end
  claim @size == old @size and @running == old @running - 1

  at = @find_running(started)
  @entries[at] = Entry<T> { span: Span { start: started.start, end: seam }, stage: :waiting }
  @entries.insert(at + 1, Entry<T> {
    span: Span { start: seam, end: started.end },
    stage: :waiting,
  })

  @running -= 1
  @cursor = min(@cursor, at)
}

fn Schedule.find_running<T>(self, started: Span) -> Size {
  claim result < @entries.size
    and @entries[result].span == started
    and @entries[result].stage is :running

  at = @entries.partition_point(entry => entry.span.start < started.start)
  if @entries.get(at) is some(entry) and entry.span == started and entry.stage is :running {
    return at
  }

  panic("only a running span can end")
}

// Returns every span with its outcome, in order, or none if any is still unfinished.
pub fn Schedule.outcomes<T: Copy>(self) -> List<Finished<T>>? {
  claim (result is not none) == @entries.all(entry => entry.stage is :finished(_))
  claim if result is some(all) { span.make_up(all.map(each => each.span), @size) }

  var all = List<Finished<T>>()
  for i, entry in @entries {
    invariant all.size == i and every j in 0..i {
      all[j].span == @entries[j].span and @entries[j].stage is :finished(_)
    }

    :finished(outcome) = entry.stage else return none
    all.push(Finished<T> { span: entry.span, outcome })
  }

  all
}
