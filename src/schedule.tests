fn span_of(start: Size, end: Size) -> Span { Span { start, end } }

test "the halves of a span go before later spans, and spans come back in order" {
  var plan = Schedule.new([span_of(0, 10), span_of(10, 20), span_of(20, 30)], 30)
  expect plan.start_next() == span_of(0, 10)
  expect plan.start_next() == span_of(10, 20)
  plan.finish(span_of(10, 20))
  plan.subdivide(span_of(0, 10), 4)
  expect plan.start_next() == span_of(0, 4)
  expect plan.start_next() == span_of(4, 10)
  expect plan.start_next() == span_of(20, 30)
  expect plan.start_next() is none and plan.running == 3

  plan.finish(span_of(20, 30))
  plan.finish(span_of(0, 4))
  expect plan.finished_spans() is none

  plan.finish(span_of(4, 10))
  expect plan.finished_spans() == [span_of(0, 4), span_of(4, 10), span_of(10, 20), span_of(20, 30)]
}
