import ./fixtures { except, exception, march, offer, product, span }

test "the calendar is cut where an offer starts, after it ends, and where a list price changes" {
  offers = [
    offer("late", :percent_off(5), first: 8, last: 40),
    offer("early", :percent_off(5), first: 3, last: 8),
  ]
  expect pieces(offers, [product("Jabón", changes: [(20, 11_000)])], span(1, 31))
    == [span(1, 2), span(3, 7), span(8, 8), span(9, 19), span(20, 31)]
}

test "it's also cut where an exception starts or ends, but only within its offer's days" {
  exceptions = [exception(1, 6), exception(9, 12), exception(11, 25), exception(28, 29)]
  month = except(offer("month", :percent_off(5), first: 5, last: 20), exceptions)
  expect pieces([month], [], span(1, 31))
    == [span(1, 4), span(5, 6), span(7, 8), span(9, 10), span(11, 12), span(13, 20), span(21, 31)]
}

test "an empty calendar is one piece" { expect pieces([], [], span(1, 31)) == [span(1, 31)] }

test "a list price applies from its own day" {
  jabon = product("Jabón", changes: [(20, 11_000), (25, 9000)])
  expect [-400, 19, 20, 24, 25].map(day => jabon.price_on(march(day)).amount)
    == [10_000, 10_000, 11_000, 11_000, 9000]
}
