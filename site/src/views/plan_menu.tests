import json
import test_tabs { css, open_tab, role }
import ../rules/fixtures { except, exception, jabon_and_talco, offer, on_both, product }
import ../rules/offer as offers { Offer }
import ./helpers { bring, bring_file, open_plan, stored_plan, tags_on, verdict_of }

with test_tabs

test "two plans that are each safe can clash once they're put together" {
  theirs = Plan {
    products: [product("Talco"), product("Jabón")],
    offers: [offer("B", :percent_off(25), first: 9)],
  }

  tab = open_plan(Plan { products: [product("Jabón")], offers: [offer("A", :percent_off(30))] })
  expect verdict_of(tab) == "Nothing sells below cost"
  bring(tab, theirs)
  expect tab.texts(css(".outcome dd"))
    == ["1 offer and 1 product", "1 product sells below cost on 2 days"]
  tab.click("Add to my plan")
  expect verdict_of(tab) == "1 product sells below cost on 2 days"
  bring(tab, theirs)
  expect tab.is_disabled("Add to my plan")
}

test "an older copy doesn't undo a trim, unless it's asked to" {
  tab = open_tab("/")
  tab.click("Plan")
  tab.click("Download it for a colleague")
  tab.click("Preview 3-day trim")
  tab.click("Apply")
  bring_file(tab, tab.downloads()[0].text())
  expect tab.is_disabled("Add to my plan")
  tab.click(role(:checkbox, "Maratón de pañales by Lucía"))
  tab.click("Add to my plan")
  expect verdict_of(tab) == "3 products sell below cost on 7 days"
}

test "when we've each changed our own offer, I can take their change and keep mine" {
  (a, b) = (offer("A", :percent_off(10)), offer("B", :percent_off(10)))
  tab = open_plan(Plan { products: [product("Jabón")], offers: [offer("A", :percent_off(30)), b] })
  theirs = Plan { products: [product("Jabón")], offers: [a, offer("B", :percent_off(25))] }
  bring(tab, theirs)
  tab.click(role(:checkbox, "B by Ana"))
  tab.click("Add to my plan")
  expect tab.texts(css(".bar b")) == ["30% off", "25% off"]
  expect verdict_of(tab) == "1 product sells below cost on 10 days"
}

test "every disagreement is listed, and all of theirs can be taken at once" {
  mine = Plan { products: List.filled_by(15, i => product("P{i}")) }
  dearer = mine.products.map(it => product(it.sku, changes: [(5, 12_000)]))
  theirs = Plan { products: dearer, standing_days: 30 }
  tab = open_plan(mine)
  bring(tab, theirs)
  expect tab.texts(css(".disagreements label"))
    == mine.products.map(it => it.name) + ["The days that a price has to stand"]
  for step in ["Tick them all", "Add to my plan"] { tab.click(step) }
  expect tab.stored(:local, "plan") == json.encode(theirs)
}

test "a file that isn't a sound plan is refused" {
  tab = open_tab("/")
  half = offer("A", :percent_off(50))
  sound = json.encode(Plan { products: [product("Jabón")], offers: [half] })
  excepting = json.encode(Plan {
    products: [product("Jabón")],
    offers: [except(half, [exception(1, 2, skus: ["Talco"], regions: [:centro])])],
  })

  unsound: List<Text> = [
    excepting,
    excepting.replace(`["Talco"]`, "[]"),
    excepting.replace("Talco", "Jabón").replace(`["centro"]`, "[]"),
    "hello",
    `{"name":"something else"}`,
    sound.replace(`"percent_off":50`, `"percent_off":150`),
    json.encode(Plan { products: [product("Talco")], offers: [half] }),
    json.encode(Plan { products: [product("Jabón")], offers: [half, half] }),
    json.encode(Plan { products: [product("Jabón"), product("Jabón")] }),
  ]
  for text in unsound {
    bring_file(tab, text)
    expect tab.is_visible("There's no plan in that file.")
    tab.click("Cancel")
  }
}

test "an empty plan says how to begin" {
  tab = open_tab("/")
  tab.click("Plan")
  tab.click("Start an empty plan…")
  tab.click("Replace")
  tab.reload()
  expect tab.count(css(".bar")) == 0 and verdict_of(tab) == "Nothing sells below cost"
  expect tab.is_visible("Begin by adding what you sell, under Products.")
}

test "a saved plan that can't be read isn't passed off as the sample" {
  tab = open_tab("/")
  expect tab.count(css("main > .alert")) == 0
  tab.store(:local, "plan", "damaged")
  tab.reload()
  expect tab.texts(css("main > .alert"))
    == ["The saved plan couldn't be read, so this is the sample."]
}

test "starting over keeps the team's number of days" {
  tab = open_plan(Plan { products: [product("Jabón")], standing_days: 30 })
  for step in ["Plan", each("Start an empty plan…", "Load the sample…"), "Replace", "Rules"] {
    tab.click(step)
  }

  expect tab.value("Days that it has to stand") == "30"
}

test "each offer that a file would add is listed, and one that's unticked stays out" {
  canceled = Offer { ..offer("Cancelada", :percent_off(50), first: 2, last: 9), owner: "Diego" }
  fresh = Offer { ..offer("Nueva", :percent_off(10), first: 12, last: 19), owner: "Diego" }
  tab = open_plan(Plan { products: [product("Jabón")] })
  bring(tab, Plan { products: [product("Jabón")], offers: [canceled, fresh] })
  labels = tab.texts(css(".additions label"))
  expect labels == ["Cancelada by Diego, 2–9 Mar", "Nueva by Diego, 12–19 Mar"]
  expect labels.all(label => tab.is_checked(role(:checkbox, label)))
  expect tab.texts(css(".outcome dd"))
    == ["2 offers and 0 products", "1 product sells below cost on 8 days"]
  tab.click(role(:checkbox, labels[0]))
  expect tab.texts(css(".outcome dd")) == ["1 offer and 0 products", "Nothing sells below cost"]
  tab.click(role(:checkbox, labels[1]))
  expect tab.is_disabled("Add to my plan")
  tab.click(role(:checkbox, labels[1]))
  tab.click("Add to my plan")
  expect stored_plan(tab).offers == [fresh]
}

// The page wrote this before offers had exceptions.
const older_file = `{"products":[{"sku":"Jabón","name":"Jabón","category":"toiletries","cost":6000,"prices":[{"from":20577,"amount":10000}]},{"sku":"Talco","name":"Talco","category":"toiletries","cost":4000,"prices":[{"from":20577,"amount":10000}]}],"offers":[{"id":"A","name":"A","owner":"Ana","span":{"first":20879,"last":20886},"deal":{"percent_off":25},"skus":["Jabón","Talco"],"regions":["noroeste","noreste","occidente","centro","sureste"],"stacks_with":["special_price","percent_off","pesos_off","multibuy"],"never_with":[],"shows_regular_price":false}],"standing_days":14}`

test "a plan that was saved before there were exceptions opens as it was" {
  tab = open_tab("/")
  tab.store(:local, "plan", older_file)
  tab.reload()
  expect tab.texts(css(".cell")) == ["$100.00", "$75.00", "$100.00", "$100.00", "$75.00", "$100.00"]
}

test "exceptions travel in a file, outlast an older one, and lose a deleted product" {
  a = except(on_both("A", 25, 2, 9), [exception(5, 6, skus: ["Talco"]), exception(8, 8)])
  tab = open_plan(jabon_and_talco([a]))
  prices = tab.texts(css(".cell"))
  expect prices[..5] == ["$100.00", "$75.00", "$100.00", "$75.00", "$100.00"] and prices.size == 12
  for step in ["Plan", "Download it for a colleague", "Plan", "Start an empty plan…", "Replace"] {
    tab.click(step)
  }

  bring_file(tab, tab.downloads()[0].text())
  tab.click("Add to my plan")
  expect stored_plan(tab) == jabon_and_talco([a]) and tab.texts(css(".cell")) == prices

  bring_file(tab, older_file)
  expect tab.texts(css(".disagreements label")) == ["A by Ana"]
    and tab.is_disabled("Add to my plan")
  for step in ["A by Ana", "Add to my plan"] { tab.click(step) }
  expect stored_plan(tab).offers == [except(a, [])]

  for step in ["Undo", "Products", "Talco", "Delete", "Delete it", "Calendar"] { tab.click(step) }
  expect stored_plan(tab).offers[0].exceptions == [exception(8, 8)]
  expect tags_on(tab, "Jabón", [5, 6, 8])
    == ["$75.00 Ahorras $25.00", "$75.00 Ahorras $25.00", "$100.00"]
}
