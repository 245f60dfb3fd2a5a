import sim
import ./activity { Activity, Counts }

with Activity = Counts {}

data Broken {}

// Does a sample a second, and gives the span back as its outcome.
fn work(piece: Span, time_limit: Duration) -> Attempt<Span> {
  Activity.begin()
  needed = 1s * piece.size()
  slept = tasks.sleep(min(needed, time_limit))
  Activity.end()
  if slept is not :woke { fail Interrupted {} }
  if needed <= time_limit { :done(piece) } else { :timed_out }
}

// The last span takes whatever is left over.
fn spans_of(size: Size, usual: Length) -> List<Span> {
  count = size / usual
  List.filled_by(count, i => Span {
    start: i * usual,
    end: if i == count - 1 { size } else { (i + 1) * usual },
  })
}

const three_workers = Policy { workers: 3, shortest: 2, silences: [] }

test "in any order of tasks, each sample is done once, by no more than the workers at a time" {
  simulate(only: [], () => {
    policy = Policy { ..three_workers, silences: [Span { start: 8, end: 9 }] }
    finished = complete(spans_of(85, 20), 85, policy, piece => work(piece, 12s))
    expect finished.map(each => each.span.end) == [8, 20, 30, 40, 50, 60, 72, 78, 85]
    expect finished.all(each => each.outcome == each.span)
  })

  expect Activity.most() == 3 and Activity.now() == 0
}

test "the halves of a single span are worked on at the same time" {
  expect complete([Span { start: 0, end: 20 }], 20, three_workers, piece => work(piece, 10s)).size
    == 2
  expect Activity.most() == 2
}

test "work that always times out is given up on after a few rounds" {
  spans = spans_of(6400, 64)
  expect complete(spans, 6400, three_workers, piece => work(piece, 1ms)) fails TooSlow { .. }
  expect Activity.begun() <= 3 * 8 and Activity.now() == 0
}

test "a failure is passed on, and stops the other workers" {
  simulate(only: [], () => {
    expect complete(spans_of(1000, 100), 1000, three_workers, piece => {
      if piece.start == 200 { fail Broken {} }
      work(piece, 1h)
    }) fails Broken {}
  })

  expect Activity.begun() <= 2 and Activity.now() == 0
}

test "work that's canceled doesn't count as complete" {
  spans = spans_of(1000, 100)
  expect tasks.limit_waits(
    150s,
    () => complete(spans, 1000, three_workers, piece => work(piece, 1h)),
  ) fails Interrupted {}
}

test "whenever it's canceled, it fails or has every span's own outcome" {
  limit = 1s * each(0..32)
  simulate(only: [], () => {
    finished = tasks.limit_waits(
      limit,
      () => complete(spans_of(40, 10), 40, three_workers, piece => work(piece, 6s)),
    ) catch Interrupted {} {
      expect limit < 30s
      return
    }

    expect finished.map(each => each.span.end) == [5, 10, 15, 20, 25, 30, 35, 40]
    expect finished.all(each => each.outcome == each.span)
  })
}
