import ./fixtures { offer, product }

test "where two plans disagree, mine stands unless I take theirs" {
  mine = Plan { products: [product("soap")], offers: [offer("A", :percent_off(5))] }
  theirs = Plan {
    products: [product("soap", changes: [(3, 9000)])],
    offers: [offer("A", :percent_off(6))],
    standing_days: 30,
  }

  expect disagreements(mine, theirs) == ["A", "soap", "the days that a price has to stand"]
  expect merged(mine, theirs, false) == mine
  expect merged(mine, theirs, true) == theirs
}
