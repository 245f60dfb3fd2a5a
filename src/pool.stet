// Works on the spans of the episode several at a time, and subdivides any that time out.
import queue { Queue }
import tasks
import ./division
import ./job { Length }
import ./schedule { Finished, Schedule }
import ./span { Span }

pub data Policy {
  workers: Length,
  // A span of this many samples or fewer isn't subdivided.
  shortest: Length,
  silences: List<Span>,
}

pub type Attempt<T> = done(T) | timed_out

// A span timed out that was too short to subdivide.
pub data TooSlow { span: Span }

pub data Interrupted {}

// Calls `attempt` until all `size` samples are done. Its first failure cancels the other calls.
pub fn complete<T: Copy + Owned, E>(
  spans: [Span],
  size: Length,
  policy: Policy,
  attempt: concurrent fn(Span) -> Attempt<T> fails E,
) -> List<Finished<T>> fails E | TooSlow | Interrupted {
  proved require span.make_up(spans, size)
  claim if succeeds { span.make_up(result.map(each => each.span), size) }

  plan = Schedule<T>.new(spans, size)
  Queue<Span>.new(policy.workers).with_handle(orders => {
    Queue<(Span, Attempt<T>)>.new(policy.workers).with_handle(reports => {
      (finished, _) = tasks.all(
        () => coordinate(plan, policy, orders, reports),
        () => tasks.each_index(policy.workers, _ => {
          while queue.pop(orders) is :ok(next) {
            if not queue.put(reports, (next, attempt(next))) { break }
          }
        }),
      )
      finished
    })
  })
}

// Only this task touches the schedule. It orders a span only when a worker is free, so that the
// schedule can still put new halves first.
fn coordinate<T: Copy + Owned>(
  take plan: Schedule<T>,
  policy: Policy,
  orders: fn(take queue.Request<Span>) -> queue.Response<Span>,
  reports: fn(take queue.Request<(Span, Attempt<T>)>) -> queue.Response<(Span, Attempt<T>)>,
) -> List<Finished<T>> {
  claim if succeeds { span.make_up(result.map(each => each.span), old plan.size) }

  loop {
    while plan.running < policy.workers and plan.start_next() is some(next) {
      if not queue.put(orders, next) { fail Interrupted {} }
    }

    if plan.running == 0 { break }
    :ok((ended, attempt)) = queue.pop(reports) else fail Interrupted {}
    match attempt {
      :done(outcome) => plan.finish(ended, outcome)
      :timed_out => {
        seam = division.halfway(ended, policy.shortest, policy.silences)
          else fail TooSlow { span: ended }
        plan.subdivide(ended, seam)
      }
    }
  }

  queue.close(orders)
  plan.outcomes() else panic("no span is waiting or running")
}
