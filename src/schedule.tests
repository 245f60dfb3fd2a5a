fn span_of(start: Size, end: Size) -> Span { Span { start, end } }

test "the halves of a span go before later spans, and outcomes come back in order" {
  var plan = Schedule<Text>.new([span_of(0, 10), span_of(10, 20), span_of(20, 30)], 30)
  expect plan.start_next() == span_of(0, 10)
  expect plan.start_next() == span_of(10, 20)
  plan.finish(span_of(10, 20), "c")
  plan.subdivide(span_of(0, 10), 4)
  expect plan.start_next() == span_of(0, 4)
  expect plan.start_next() == span_of(4, 10)
  expect plan.start_next() == span_of(20, 30)
  expect plan.start_next() is none and plan.running == 3

  plan.finish(span_of(20, 30), "d")
  plan.finish(span_of(0, 4), "a")
  expect plan.outcomes() is none

  plan.finish(span_of(4, 10), "b")
  all = plan.outcomes() else panic("every span is finished")
  expect all.map(each => "{each.span.start}-{each.span.end} {each.outcome}").join(", ")
    == "0-4 a, 4-10 b, 10-20 c, 20-30 d"
}
