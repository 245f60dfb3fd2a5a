fn span_of(start: Size, end: Size) -> Span { Span { start, end } }

test "the halves of a span go before later spans, and spans come back in order" {
  var schedule = Schedule.new([span_of(0, 10), span_of(10, 20), span_of(20, 30)], 30)
  expect schedule.start_next() == span_of(0, 10)
  expect schedule.start_next() == span_of(10, 20)
  schedule.finish(span_of(10, 20))
  schedule.subdivide(span_of(0, 10), 4)
  expect schedule.start_next() == span_of(0, 4)
  expect schedule.start_next() == span_of(4, 10)
  expect schedule.start_next() == span_of(20, 30)
  expect schedule.start_next() is none and schedule.running == 3

  schedule.finish(span_of(20, 30))
  schedule.finish(span_of(0, 4))
  expect schedule.finished_spans() is none

  schedule.finish(span_of(4, 10))
  expect schedule.finished_spans()
    == [span_of(0, 4), span_of(4, 10), span_of(10, 20), span_of(20, 30)]
}
