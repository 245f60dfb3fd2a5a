// Works on the spans of the episode several at a time, and subdivides any that time out.
import queue { Queue }
import tasks
import ./division
import ./job { Length }
import ./schedule { Schedule }
import ./span { Span }

pub data Policy {
  workers: Length,
  // A span of this many samples or fewer isn't subdivided.
  shortest: Length,
  silences: List<Span>,
}

pub type Attempt<T> = done(T) | timed_out

pub data Finished<T> { span: Span, outcome: T }

// What a worker tells the coordinator. A proof can't follow a value through a queue, so the outcome
// itself stays with the worker, which returns it at the end.
data Ended { span: Span, timed_out: Bool }

// A span timed out that was too short to subdivide.
pub data TooSlow { span: Span }

pub data Interrupted {}

// Whether `finished` has the span and outcome of every attempt that was done, and nothing else.
pub spec fn are_the_outcomes<T: Copy + Owned>(finished: [Finished<T>]) -> Bool {
  were_all_done = every each in finished {
    any try_span<T>(tried, _) returned :done(outcome) { each.is_of(tried, outcome) }
  }

  none_is_missing = every try_span<T>(tried, _) returned got {
    if got is :done(outcome) {
      any each in finished { each.is_of(tried, outcome) }
    }
  }

  were_all_done and none_is_missing
}

spec fn Finished.is_of<T: Copy + Owned>(self, tried: Span, outcome: T) -> Bool {
  @span == tried and identical(@outcome, outcome)
}

// Calls `attempt` until all `size` samples are done. Its first failure cancels the other calls.
pub fn complete<T: Copy + Owned, E>(
  spans: [Span],
  size: Length,
  policy: Policy,
  attempt: concurrent fn(Span) -> Attempt<T> fails E,
) -> List<Finished<T>> fails E | TooSlow | Interrupted {
  proved require span.make_up(spans, size)
  claim if succeeds { span.make_up(result.map(each => each.span), size) }

  // Each outcome is the one that its span got, and none is left out.
  claim if succeeds { are_the_outcomes<T>(result) }

  schedule = Schedule.new(spans, size)
  (scheduled, by_worker) = Queue<Span>.new(policy.workers).with_handle(orders => {
    Queue<Ended>.new(policy.workers).with_handle(
      reports => tasks.all(
        () => coordinate(schedule, policy, orders, reports),
        () => tasks.map_index(policy.workers, _ => take_orders(orders, reports, attempt)),
      )
    )
  })

  all = by_worker.flat_map(each => each)
  prove are_the_outcomes<T>(all)
  finished = all.sorted_by(each => each.span.start)
  if finished.map(each => each.span) != scheduled { panic("each span was done exactly once") }
  finished
}

// A claim can't name the calls of a parameter, so it names this function's.
fn try_span<T: Copy + Owned, E>(next: Span, attempt: fn(Span) -> Attempt<T> fails E) -> Attempt<T> {
  attempt(next)
}

// Runs one worker until there are no more orders, and returns what it finished.
fn take_orders<T: Copy + Owned, E>(
  orders: fn(take queue.Request<Span>) -> queue.Response<Span>,
  reports: fn(take queue.Request<Ended>) -> queue.Response<Ended>,
  attempt: fn(Span) -> Attempt<T> fails E,
) -> List<Finished<T>> {
  claim if succeeds { are_the_outcomes<T>(result) }

  var finished = List<Finished<T>>()
  while queue.pop(orders) is :ok(next) {
    invariant are_the_outcomes<T>(finished)

    got = try_span(next, attempt)
    ended = Ended { span: next, timed_out: got is :timed_out }
    if got is :done(outcome) { finished.push(Finished<T> { span: next, outcome }) }
    if not queue.put(reports, ended) { break }
  }

  finished
}

// Only this task touches the schedule. It orders a span only when a worker is free, so that the
// schedule can still put new halves first.
fn coordinate(
  take schedule: Schedule,
  policy: Policy,
  orders: fn(take queue.Request<Span>) -> queue.Response<Span>,
  reports: fn(take queue.Request<Ended>) -> queue.Response<Ended>,
) -> List<Span> {
  claim if succeeds { span.make_up(result, old schedule.size) }

  loop {
    while schedule.running < policy.workers and schedule.start_next() is some(next) {
      if not queue.put(orders, next) { fail Interrupted {} }
    }

    if schedule.running == 0 { break }
    :ok(ended) = queue.pop(reports) else fail Interrupted {}
    if ended.timed_out {
      seam = division.halfway(ended.span, policy.shortest, policy.silences)
        else fail TooSlow { span: ended.span }
      schedule.subdivide(ended.span, seam)
    } else {
      schedule.finish(ended.span)
    }
  }

  queue.close(orders)
  schedule.finished_spans() else panic("no span is waiting or running")
}
