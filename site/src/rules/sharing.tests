import ./disagreements { disagreements }
import ./fixtures { offer, product, refusing }

test "where two plans disagree, mine stands unless I take theirs" {
  mine = Plan { products: [product("Jabón")], offers: [offer("A", :percent_off(5))] }
  theirs = Plan {
    products: [product("Jabón", changes: [(3, 9000)])],
    offers: [offer("A", :percent_off(6))],
    standing_days: 30,
  }

  differing = disagreements(mine, theirs)
  expect differing.map(it => it.name) == ["A", "Jabón", "The days that a price has to stand"]
  expect merged(mine, theirs, []) == mine
  expect merged(mine, theirs, differing.map(it => it.part)) == theirs
}

test "what only one plan has is kept, whichever version is taken" {
  (mine, theirs) = (offer("A", :percent_off(5)), offer("B", :percent_off(6)))
  parts: List<Part> = [:offer("A"), :offer("B"), :product("Jabón"), :product("Talco")]
  both = merged(
    Plan { products: [product("Jabón")], offers: [mine] },
    Plan { products: [product("Talco")], offers: [theirs] },
    parts[..each(0, parts.size)],
  )
  expect both == Plan { products: [product("Jabón"), product("Talco")], offers: [mine, theirs] }
}

test "an offer that's left out stays out, and is still refused if it's added later" {
  (a, b) = (offer("A", :percent_off(5)), refusing(offer("B", :percent_off(6)), "A"))
  theirs = Plan { products: [product("Jabón")], offers: [a, b] }
  mine = merged(Plan {}, theirs, [:offer("A")], left_out: ["A"])
  expect mine == Plan { ..theirs, offers: [b] } and additions(mine, theirs) == [a]
  expect merged(mine, theirs, []).offers == [b, a]
}

test "any plan reads back as it was saved" (generated: Plan) {
  // This keeps one of each SKU and id, as the page does.
  plan = merged(Plan {}, generated, [:standing_days])
  expect read_plan(json.encode(plan)) == plan
}
