import json
import random
import test_tabs { BrowserTab, css, open_tab, role }
import ../rules/fixtures {
  except, exception, jabon_and_talco, march, offer, on_both, on_jabon, product, random_exceptions,
  runs_in_model, with_antes,
}
import ../rules/offer as offers { Region }
import ../rules/product as products { Product }
import ./helpers { bring, bring_file, open_plan, stored_plan, verdict_of }

with test_tabs

test "two plans that are each safe can clash once they're put together" {
  theirs = Plan {
    products: [product("Talco"), product("Jabón")],
    offers: [offer("B", :percent_off(25), first: 9)],
  }

  tab = open_plan(Plan { products: [product("Jabón")], offers: [offer("A", :percent_off(30))] })
  expect verdict_of(tab) == "Nothing sells below cost"
  bring(tab, theirs)
  expect tab.texts(css(".outcome dd"))
    == ["1 offer and 1 product", "1 product sells below cost on 2 days"]
  tab.click("Add to my plan")
  expect verdict_of(tab) == "1 product sells below cost on 2 days"
  bring(tab, theirs)
  expect tab.is_disabled("Add to my plan")
}

test "an older copy doesn't undo a trim, unless it's asked to" {
  tab = open_tab("/")
  tab.click("Plan")
  tab.click("Download it for a colleague")
  tab.click("Preview 3-day trim")
  tab.click("Apply")
  bring_file(tab, tab.downloads()[0].text())
  expect tab.is_disabled("Add to my plan")
  tab.click(role(:checkbox, "Maratón de pañales by Lucía"))
  tab.click("Add to my plan")
  expect verdict_of(tab) == "3 products sell below cost on 7 days"
}

test "when we've each changed our own offer, I can take their change and keep mine" {
  (a, b) = (offer("A", :percent_off(10)), offer("B", :percent_off(10)))
  tab = open_plan(Plan { products: [product("Jabón")], offers: [offer("A", :percent_off(30)), b] })
  theirs = Plan { products: [product("Jabón")], offers: [a, offer("B", :percent_off(25))] }
  bring(tab, theirs)
  tab.click(role(:checkbox, "B by Ana"))
  tab.click("Add to my plan")
  expect tab.texts(css(".bar b")) == ["30% off", "25% off"]
  expect verdict_of(tab) == "1 product sells below cost on 10 days"
}

test "every disagreement is listed, and all of theirs can be taken at once" {
  mine = Plan { products: List.filled_by(15, i => product("P{i}")) }
  dearer = mine.products.map(it => product(it.sku, changes: [(5, 12_000)]))
  theirs = Plan { products: dearer, standing_days: 30 }
  tab = open_plan(mine)
  bring(tab, theirs)
  expect tab.texts(css(".disagreements label"))
    == mine.products.map(it => it.name) + ["The days that a price has to stand"]
  for step in ["Tick them all", "Add to my plan"] { tab.click(step) }
  expect tab.stored(:local, "plan") == json.encode(theirs)
}

test "each offer that a file would add is listed, and one that's unticked stays out" {
  canceled = Offer { ..offer("Cancelada", :percent_off(50), first: 2, last: 9), owner: "Diego" }
  fresh = Offer { ..offer("Nueva", :percent_off(10), first: 12, last: 19), owner: "Diego" }
  tab = open_plan(Plan { products: [product("Jabón")] })
  bring(tab, Plan { products: [product("Jabón")], offers: [canceled, fresh] })
  labels = tab.texts(css(".additions label"))
  expect labels == ["Cancelada by Diego, 2–9 Mar", "Nueva by Diego, 12–19 Mar"]
  expect labels.all(label => tab.is_checked(role(:checkbox, label)))
  expect tab.texts(css(".outcome dd"))
    == ["2 offers and 0 products", "1 product sells below cost on 8 days"]
  tab.click(role(:checkbox, labels[0]))
  expect tab.texts(css(".outcome dd")) == ["1 offer and 0 products", "Nothing sells below cost"]
  tab.click(role(:checkbox, labels[1]))
  expect tab.is_disabled("Add to my plan")
  tab.click(role(:checkbox, labels[1]))
  tab.click("Add to my plan")
  expect stored_plan(tab).offers == [fresh]
}

test "a file that isn't a sound plan is refused" {
  tab = open_tab("/")
  half = offer("A", :percent_off(50))
  sound = json.encode(Plan { products: [product("Jabón")], offers: [half] })
  excepting = json.encode(Plan {
    products: [product("Jabón")],
    offers: [except(half, [exception(1, 2, skus: ["Talco"], regions: [:centro])])],
  })

  unsound: List<Text> = [
    excepting,
    excepting.replace(`["Talco"]`, "[]"),
    excepting.replace("Talco", "Jabón").replace(`["centro"]`, "[]"),
    "hello",
    `{"name":"something else"}`,
    sound.replace(`"percent_off":50`, `"percent_off":150`),
    json.encode(Plan { products: [product("Talco")], offers: [half] }),
    json.encode(Plan { products: [product("Jabón")], offers: [half, half] }),
    json.encode(Plan { products: [product("Jabón"), product("Jabón")] }),
  ]
  for text in unsound {
    bring_file(tab, text)
    expect tab.is_visible("There's no plan in that file.")
    tab.click("Cancel")
  }
}

// The rest are about the lines under "Also take their version of".
const warning = "Taking it would put a product below cost."

fn line(tab: BrowserTab, number: Int) -> List<Text> {
  tab.texts(css(".disagreements > :nth-child({number + 1}) :is(label, small)"))
}

fn toggle(tab: BrowserTab, label: Str) { tab.press_in(role(:checkbox, label), "space") }
fn after(tab: BrowserTab) -> Text { tab.texts(css(".outcome dd"))[1] }

fn bebe_and_quincena(bebe: (Int, Int), quincena: (Int, Int)) -> Plan {
  Plan {
    products: [product("Jabón")],
    offers: [
      on_jabon("Bebé", 25, bebe.0, bebe.1),
      on_jabon("Quincena", 25, quincena.0, quincena.1),
    ],
  }
}

test "an offer that a colleague has moved onto mine gives both dates, and warns of the loss" {
  tab = open_plan(bebe_and_quincena((4, 10), (13, 19)))
  bring(tab, bebe_and_quincena((2, 3), (6, 19)))
  bebe: List<Text> = ["Bebé by Ana", "Dates: mine 4–10 Mar, theirs 2–3 Mar."]
  quincena: List<Text> = ["Quincena by Ana", "Dates: mine 13–19 Mar, theirs 6–19 Mar."]
  expect line(tab, 1) == bebe and line(tab, 2) == quincena + [warning]
  expect [bebe[0], quincena[0]].all(it => not tab.is_checked(role(:checkbox, it)))
  expect after(tab) == "Nothing sells below cost"

  toggle(tab, "Quincena by Ana")
  expect after(tab) == "1 product sells below cost on 5 days"
  expect line(tab, 1) == bebe and line(tab, 2) == quincena

  for label in ["Quincena by Ana", "Bebé by Ana"] { toggle(tab, label) }
  expect line(tab, 1) == bebe and line(tab, 2) == quincena
}

test "an offer that has moved up to mine, and not onto it, has no warning" {
  tab = open_plan(bebe_and_quincena((4, 10), (13, 19)))
  bring(tab, bebe_and_quincena((2, 3), (11, 19)))
  expect line(tab, 1) == ["Bebé by Ana", "Dates: mine 4–10 Mar, theirs 2–3 Mar."]
  expect line(tab, 2) == ["Quincena by Ana", "Dates: mine 13–19 Mar, theirs 11–19 Mar."]
}

test "a line gives both names, discounts and costs, and names what else differs" {
  nino = on_jabon("Día del niño", 10, 2, 8)
  buen_fin = Offer {
    ..nino,
    name: "Buen Fin",
    deal: :percent_off(20),
    regions: [:noroeste, :noreste, :occidente, :centro],
  }

  dear = Product { ..product("Jabón", changes: [(32, 12_000)]), cost: 8000 }
  tab = open_plan(Plan { products: [dear], offers: [nino] })
  bring(tab, Plan { products: [product("Jabón")], offers: [buen_fin], standing_days: 30 })
  expect line(tab, 1) == [
    "Día del niño by Ana",
    "Name: mine “Día del niño”, theirs “Buen Fin”. Discount: mine 10% off, theirs 20% off. "
      + "The regions differ.",
  ]
  expect line(tab, 2) == ["Jabón", "Cost: mine $80.00, theirs $60.00. The list prices differ."]
  expect line(tab, 3) == ["The days that a price has to stand", "Days: mine 14, theirs 30."]
}

test "a line names each of an offer's other differences, or says that only the order differs" {
  mine = on_jabon("A", 10, 2, 9)
  changed = Offer { ..on_both("A", 10, 2, 9), owner: "Beto", stacks_with: [] }
  (theirs, said) = each(
    (
      except(with_antes(changed), [exception(3, 4)]),
      "“Scheduled by” differs. The products differ. The rules for combining differ. Only one asks for “Antes”. The exceptions differ.",
    ),
    (
      Offer { ..mine, regions: mine.regions.reversed() },
      "It only lists the same things in another order.",
    ),
  )
  tab = open_plan(jabon_and_talco([mine]))
  bring(tab, jabon_and_talco([theirs]))
  expect line(tab, 1) == ["A by Ana", said]
}

// Any two of them lose money together.
fn random_offer(edit rng: random.Rng, name: Str) -> Offer {
  first = 1 + rng.below(8)
  plain = Offer {
    ..on_both(name, 25, first, first + rng.below(5)),
    skus: if rng.below(2) == 0 { ["Talco"] } else { ["Jabón", "Talco"] },
    regions: Region.all[rng.below(3)..3 + rng.below(3)].list(),
  }

  except(plain, random_exceptions(edit rng, ["Jabón", "Talco"], 1, 12))
}

fn losing_places(offers: [Offer]) -> List<(Text, Region, Int)> {
  var places = List<(Text, Region, Int)>()
  for sku in ["Jabón", "Talco"] {
    for region in Region.all {
      for day in march(1)..=march(12) {
        if offers.count(it => runs_in_model(it, sku, region, day)) > 1 {
          places.push((sku, region, day))
        }
      }
    }
  }

  places
}

test "whatever is ticked, each line says what differs, and warns just if its tick adds a loss" {
  set_time_limit(180s)
  var rng = random.new(1), warnings = 0
  catalog = [product("Jabón"), product("Talco")].list()
  tab = open_plan(Plan {})
  for _ in 0..8 {
    mine = ["A", "B", "C"].map(name => random_offer(edit rng, name))
    theirs = ["A", "B", "C", "D"].map(name => random_offer(edit rng, name))
    tab.store(:local, "plan", json.encode(Plan { products: catalog, offers: mine }))
    bring(tab, Plan { products: catalog, offers: theirs })
    var chosen = mine + [theirs[3]]
    for ticked in [rng.below(3), 3] {
      known = losing_places(chosen)
      for i in 0..3 {
        var taking = copy chosen
        taking[i] = theirs[i]
        said = line(tab, i + 1)
        expect said.size >= 2
        expect said.has(warning) == losing_places(taking).any(it => not known.has(it))
        if said.has(warning) { warnings += 1 }
      }

      if ticked < 3 { toggle(tab, "{mine[ticked].name} by Ana") }
      chosen[ticked] = theirs[ticked]
    }

    tab.click("Cancel")
  }

  expect 8 < warnings < 40
}
