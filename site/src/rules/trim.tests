import ./fixtures { march, span }

fn trimmed(spans: [Span], today: Int = 1) -> List<Span>? {
  trim = try smallest_trim(spans, march(today))
  trim.applied(spans, trim.usual_handover(spans))
}

test "where two offers overlap at their ends, the earlier one stops sooner" {
  expect trimmed([span(8, 20), span(1, 10)]) == [span(8, 20), span(1, 7)]
}

test "either offer can give up those days, or they can share them" {
  spans = [span(1, 10), span(8, 20)]
  trim = smallest_trim(spans, march(1)) else panic("they overlap")
  expect trim.days == 3 and trim.handovers == span(8, 11)
  expect trim.applied(spans, march(9)) == [span(1, 8), span(9, 20)]
  expect trim.applied(spans, march(11)) == [span(1, 10), span(11, 20)]
}

test "an offer that surrounds another loses its shorter side" {
  expect trimmed([span(1, 30), span(4, 6)]) == [span(7, 30), span(4, 6)]
  expect trimmed([span(1, 30), span(24, 26)]) == [span(1, 23), span(24, 26)]
}

test "offers with the same dates take half each" {
  expect trimmed([span(1, 10), span(1, 10)]) == [span(1, 5), span(6, 10)]
}

test "of three offers, the two that overlap least are parted" {
  expect trimmed([span(1, 10), span(2, 20), span(10, 30)])
    == [span(1, 9), span(2, 20), span(10, 30)]
}

test "an offer that starts today may start later, and one that began yesterday may only end sooner" {
  spans = [span(1, 30), span(4, 6)]
  expect trimmed(spans, today: 1) == [span(7, 30), span(4, 6)]
  expect trimmed(spans, today: 2) == [span(1, 3), span(4, 6)]
  expect trimmed(spans, today: 5) == [span(1, 30), span(4, 4)]
}

test "no trim takes all of an offer's days" {
  expect trimmed([span(5, 5), span(5, 5)]) is none
  expect trimmed([span(1, 10)]) is none
  expect trimmed([]) is none
}
