import test_tabs { css, role }
import ../rules/days { Span, last_day }
import ../rules/fixtures { except, exception, jabon_and_talco, march, on_both, with_antes }
import ./helpers { add_exception, choices, form_notes, open_offer, open_plan, stored_plan, tags_on }

with test_tabs

const mes = with_antes(on_both("Mes", 25, 2, 31))

test "days left out in one region cut the calendar, and restart the count there" {
  set_time_limit(120s)
  tab = open_plan(jabon_and_talco([mes]))
  open_offer(tab, "Mes")
  add_exception(tab, "2027-03-10", "2027-03-11")
  for step in ["All products", "All regions"] { tab.click(step) }
  tab.click(css(".exception label", text: "Centro"))
  expect form_notes(tab)[1]
    == "Some tags can't say “Antes”, as the price won't have stood for 14 days."
  tab.click("Save offer")
  expect tab.texts(css(".piece")) == ["1d", "8d", "2d", "20d", "11d"]
  expect tags_on(tab, "Jabón", [9, 10, 11, 12])
    == ["$75.00 Antes $100.00 Ahorras $25.00", "$100.00", "$100.00", "$75.00"]
  expect tags_on(tab, "Jabón", [12], region: "Sureste") == ["$75.00 Antes $100.00 Ahorras $25.00"]
  expect tab.texts(css(".early .reach"))[0]
    == "Jabón: $100.00 stands for only 2 of 14 days, as Mes is left out after 9 Mar. Centro."

  tab.press_in(css("#lane-Mes button"), "right")
  expect tab.is_visible("Mes, 25% off, 3 Mar – 1 Apr")
  expect stored_plan(tab).offers[0].exceptions == [exception(10, 11, regions: [:centro])]
  for (last, tag) in [
    ("2027-03-23", "$75.00 Antes $100.00 Ahorras $25.00"),
    ("2027-03-22", "$75.00"),
  ] {
    open_offer(tab, "Mes")
    tab.type("Through", last)
    tab.click("Save offer")
    expect tags_on(tab, "Jabón", [24]) == [tag]
  }
}

test "an exception needs a product, a region and days in order, but no last day" {
  tab = open_plan(jabon_and_talco([mes]))
  open_offer(tab, "Mes")
  add_exception(tab, "2027-03-10", "2027-03-09")
  tab.click("All regions")
  tab.click("Save offer")
  expect form_notes(tab) == ["The last day of exception 1 can't be before its first."]
  for mistyped in ["0027-03-11", ""] {
    tab.type("Through", mistyped)
    expect form_notes(tab) == ["Enter the last day of exception 1, in a year from 2000 to 2099."]
  }

  tab.click("No last day")
  expect form_notes(tab) == ["Choose at least one product for exception 1."]
  tab.type("Products left out", "tal")
  tab.click(role(:option, "Talco"))
  tab.click("Save offer")
  expect form_notes(tab) == ["Choose at least one region for exception 1."]
  expect stored_plan(tab).offers == [mes]
  for step in ["All regions", "Save offer"] { tab.click(step) }
  expect stored_plan(tab).offers[0].exceptions.map(it => (it.span, it.skus, it.regions))
    == [(Span { first: march(10), last: last_day }, :only(["Talco"]), :all)]
}

test "removing an exception leaves the others, and asks only if it has past days" {
  exceptions = [
    exception(-2, -1),
    exception(3, 4, skus: ["Talco"]),
    exception(5, 6, regions: [:centro]),
  ]
  tab = open_plan(jabon_and_talco([except(on_both("A", 10, -5, 9), exceptions)]))
  open_offer(tab, "A")
  for step in ["Remove exception 2", "Save offer"] { tab.click(step) }
  expect stored_plan(tab).offers[0].exceptions == [exceptions[0], exceptions[2]]
  open_offer(tab, "A")
  for step in ["Remove exception 1", "Save offer"] { tab.click(step) }
  expect tab.texts(css(".past-question li")) == ["A: 26–27 Feb"]
  expect choices(tab) == ["Correct the past", "Cancel"]
}

test "the form doesn't count a loss on days that the offer leaves out" {
  deep = on_both("Fuerte", 45, 10, 11)
  tab = open_plan(jabon_and_talco([deep, except(on_both("A", 1, 2, 31), [exception(10, 10)])]))
  open_offer(tab, "A")
  expect form_notes(tab) == ["Below cost already: Jabón, 11 Mar."]
  tab.type("Through", "2027-03-11")
  expect form_notes(tab) == ["None of its sales is below cost."]
}
