import json
import random
import test_tabs { css }
import ../rules/days { date_of }
import ../rules/fixtures { march, offer, product, with_antes }
import ../rules/plan { Plan }
import ./helpers { open_plan }

with test_tabs

// Any two of the offers lose money together.
fn random_plan(edit rng: random.Rng) -> Plan {
  offers = ["Mine", "Ana's", "Beto's"].map(name => {
    first = 1 + rng.below(22)
    with_antes(offer(name, :percent_off(25), first: first, last: first + rng.below(5)))
  })

  Plan { products: [product("Jabón")], offers, standing_days: 7 }
}

test "each colleague's offer that's newly flagged after a save was named in the form" {
  set_time_limit(120s)
  tab = open_plan(Plan {})
  var rng = random.new(1), newly_flagged = 0
  for _ in 0..25 {
    tab.store(:local, "plan", json.encode(random_plan(edit rng)))
    flags = ["strong:has(.blamed)", "strong:has(.too-soon)"]
    before = flags.map(flag => tab.texts(css(flag)))
    tab.press_in(css("#lane-Mine button"), "enter")
    first = 1 + rng.below(22)
    tab.type("First day", "{date_of(march(first))}")
    tab.type("Last day", "{date_of(march(first + rng.below(5)))}")
    warnings = [".check .danger", ".check .warning"].map(it => tab.texts(css(it)).join(" "))
    tab.press_in("Name", "enter")
    for i, flag in flags {
      for name in tab.texts(css(flag)).filter(it => it != "Mine" and not before[i].has(it)) {
        expect warnings[i].contains(name)
        newly_flagged += 1
      }
    }
  }

  expect newly_flagged >= 8
}
