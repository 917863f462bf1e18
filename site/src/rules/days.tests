import ./fixtures { march, span }

expect "{date_of(march(1))}" == "2027-03-01"

test "spans that touch or overlap are joined, and a gap of one day keeps them apart" {
  expect joined([span(9, 9), span(1, 5), span(2, 3), span(6, 7)]) == [span(1, 7), span(9, 9)]
  expect joined([]).is_empty()
}
