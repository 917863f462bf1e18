import json
import random
import test_tabs { css }
import ../rules/days { date_of }
import ../rules/fixtures { march, offer, on_jabon, product, with_antes }
import ../rules/plan { Plan }
import ../rules/product as products { Product }
import ./helpers { form_notes, open_plan }

with test_tabs

test "a new offer is told from the others by more than its name" {
  jabon = Product { ..product("Jabón"), category: :baby }
  tab = open_plan(Plan { products: [jabon], offers: [on_jabon("B", 25, 6, 9)] })
  tab.click("New offer")
  tab.type("Percent", "45")
  tab.click("Add all Baby")
  expect form_notes(tab).is_empty()
  tab.type("Name", "N")
  expect form_notes(tab) == ["Below cost by itself: Jabón, 1–7 Mar."]
  tab.type("Percent", "25")
  expect form_notes(tab) == ["Below cost with B: Jabón, 6–7 Mar."]
  tab.type("Name", "B")
  expect form_notes(tab) == ["Below cost with B: Jabón, 6–7 Mar."]
}

// Any two of the offers lose money together.
fn random_plan(edit rng: random.Rng) -> Plan {
  offers = ["Mine", "Ana's", "Beto's"].map(name => {
    first = 1 + rng.below(22)
    with_antes(offer(name, :percent_off(25), first: first, last: first + rng.below(5)))
  })

  Plan { products: [product("Jabón")], offers, standing_days: 7 }
}

test "each colleague's offer that's newly flagged after a save was named in the form" {
  set_time_limit(120s)
  tab = open_plan(Plan {})
  var rng = random.new(1), newly_flagged = 0
  for _ in 0..25 {
    tab.store(:local, "plan", json.encode(random_plan(edit rng)))
    flags = ["strong:has(.blamed)", "strong:has(.too-soon)"]
    before = flags.map(flag => tab.texts(css(flag)))
    tab.press_in(css("#lane-Mine button"), "enter")
    first = 1 + rng.below(22)
    tab.type("First day", "{date_of(march(first))}")
    tab.type("Last day", "{date_of(march(first + rng.below(5)))}")
    warnings = [".check .danger", ".check .warning"].map(it => tab.texts(css(it)).join(" "))
    tab.press_in("Name", "enter")
    for i, flag in flags {
      for name in tab.texts(css(flag)).filter(it => it != "Mine" and not before[i].has(it)) {
        expect warnings[i].contains(name)
        newly_flagged += 1
      }
    }
  }

  expect newly_flagged >= 8
}
