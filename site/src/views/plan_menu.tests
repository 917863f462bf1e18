import test_tabs { css, open_tab }
import ../rules/fixtures { except, exception, jabon_and_talco, on_both, product }
import ./helpers { bring_file, open_plan, stored_plan, tags_on, verdict_of }

with test_tabs

test "an empty plan says how to begin" {
  tab = open_tab("/")
  tab.click("Plan")
  tab.click("Start an empty plan…")
  tab.click("Replace")
  tab.reload()
  expect tab.count(css(".bar")) == 0 and verdict_of(tab) == "Nothing sells below cost"
  expect tab.is_visible("Begin by adding what you sell, under Products.")
}

test "a saved plan that can't be read isn't passed off as the sample" {
  tab = open_tab("/")
  expect tab.count(css("main > .alert")) == 0
  tab.store(:local, "plan", "damaged")
  tab.reload()
  expect tab.texts(css("main > .alert"))
    == ["The saved plan couldn't be read, so this is the sample."]
}

test "starting over keeps the team's number of days" {
  tab = open_plan(Plan { products: [product("Jabón")], standing_days: 30 })
  for step in ["Plan", each("Start an empty plan…", "Load the sample…"), "Replace", "Rules"] {
    tab.click(step)
  }

  expect tab.value("Days that it has to stand") == "30"
}

// The page wrote this before offers had exceptions.
const older_file = `{"products":[{"sku":"Jabón","name":"Jabón","category":"toiletries","cost":6000,"prices":[{"from":20577,"amount":10000}]},{"sku":"Talco","name":"Talco","category":"toiletries","cost":4000,"prices":[{"from":20577,"amount":10000}]}],"offers":[{"id":"A","name":"A","owner":"Ana","span":{"first":20879,"last":20886},"deal":{"percent_off":25},"skus":["Jabón","Talco"],"regions":["noroeste","noreste","occidente","centro","sureste"],"stacks_with":["special_price","percent_off","pesos_off","multibuy"],"never_with":[],"shows_regular_price":false}],"standing_days":14}`

test "a plan that was saved before there were exceptions opens as it was" {
  tab = open_tab("/")
  tab.store(:local, "plan", older_file)
  tab.reload()
  expect tab.texts(css(".cell")) == ["$100.00", "$75.00", "$100.00", "$100.00", "$75.00", "$100.00"]
}

test "exceptions travel in a file, outlast an older one, and lose a deleted product" {
  a = except(on_both("A", 25, 2, 9), [exception(5, 6, skus: ["Talco"]), exception(8, 8)])
  tab = open_plan(jabon_and_talco([a]))
  prices = tab.texts(css(".cell"))
  expect prices[..5] == ["$100.00", "$75.00", "$100.00", "$75.00", "$100.00"] and prices.size == 12
  for step in ["Plan", "Download it for a colleague", "Plan", "Start an empty plan…", "Replace"] {
    tab.click(step)
  }

  bring_file(tab, tab.downloads()[0].text())
  tab.click("Add to my plan")
  expect stored_plan(tab) == jabon_and_talco([a]) and tab.texts(css(".cell")) == prices

  bring_file(tab, older_file)
  expect tab.texts(css(".disagreements label")) == ["A by Ana"]
    and tab.is_disabled("Add to my plan")
  for step in ["A by Ana", "Add to my plan"] { tab.click(step) }
  expect stored_plan(tab).offers == [except(a, [])]

  for step in ["Undo", "Products", "Talco", "Delete", "Delete it", "Calendar"] { tab.click(step) }
  expect stored_plan(tab).offers[0].exceptions == [exception(8, 8)]
  expect tags_on(tab, "Jabón", [5, 6, 8])
    == ["$75.00 Ahorras $25.00", "$75.00 Ahorras $25.00", "$100.00"]
}
