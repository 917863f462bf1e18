import ./fixtures { march, offer }

fn trimmed_to(first: Int, last: Int) -> Change {
  Change {
    before: offer("A", :percent_off(5), first: 1, last: 10),
    after: offer("A", :percent_off(5), first: first, last: last),
  }
}

test "taking away today doesn't rewrite the past, and taking away yesterday does" {
  expect not trimmed_to(3, 10).rewrites_past(march(1))
  expect trimmed_to(3, 10).rewrites_past(march(2))
  expect not trimmed_to(1, 7).rewrites_past(march(8))
  expect trimmed_to(1, 7).rewrites_past(march(9))
}
