// Whichever way the plan is changed, its record only changes on "Correct the past".
import json
import random
import test_tabs { BrowserTab, css, role }
import ./rules/days { date_of }
import ./rules/offer { Offer }
import ./rules/plan { Plan }
import ./rules/record_model {
  changed_facts, random_offer, random_plan, random_product, random_span,
}
import ./views/helpers { add_exception, bring, import_rows, open_plan, stored_plan }

with test_tabs

type Route =
  | offer_form
  | exception
  | new_offer
  | deletion
  | arrow_key
  | product_form
  | csv_file
  | colleague

// The same seed makes the same change. Returns the plan that it began from.
fn make_change(tab: BrowserTab, route: Route, seed: Int) -> Plan {
  var rng = random.new(seed)
  plan = random_plan(edit rng)
  days = random_span(edit rng)
  (first, last) = ("{date_of(days.first)}", "{date_of(days.last)}")
  tab.store(:local, "plan", json.encode(plan))
  bar = css("#lane-A button")
  match route {
    :offer_form => {
      tab.press_in(bar, "enter")
      if rng.below(2) == 0 { tab.press_in(role(:checkbox, "Centro"), "space") }
      if rng.below(2) == 0 { tab.type("First day", first) }
      tab.type("Last day", "{date_of(max(days.last, plan.offers[0].span.first))}")
      tab.press_in("Name", "enter")
    }
    :exception => {
      tab.press_in(bar, "enter")
      if rng.below(2) == 0 { tab.click("Add all Toiletries") }
      add_exception(tab, first, last)
      for step in ["All products", "Save offer"] { tab.click(step) }
    }
    :new_offer => {
      tab.click("New offer")
      tab.type("Name", "C")
      tab.type("First day", first)
      tab.type("Last day", last)
      for step in ["Add all Toiletries", "Save offer"] { tab.click(step) }
    }
    :deletion => {
      tab.press_in(bar, "enter")
      tab.click("Delete")
    }
    :arrow_key => tab.press_in(bar, ["left", "right", "shift+left", "shift+right"][rng.below(4)])
    :product_form => {
      tab.click("SOAP")
      tab.type("Price {1 + rng.below(plan.products[0].prices.size)}", "120")
      if rng.below(3) == 0 { tab.type("Start of price 1", "2027-02-23") }
      tab.press_in("Name", "enter")
    }
    :csv_file => import_rows(tab, ["{["SOAP", "OIL"][rng.below(5) / 4]},Name,baby,60,110,{first}"])
    :colleague => {
      var theirs = Plan { ..plan, standing_days: 7 }
      if rng.below(3) == 0 { theirs.put_product(random_product(edit rng, "SOAP")) }
      theirs.put_product(random_product(edit rng, "OIL"))
      drawn = random_offer(edit rng, ["A", "C"][rng.below(2)])
      theirs.put_offer(if rng.below(2) == 0 { drawn } else { Offer { ..drawn, skus: ["OIL"] } })
      bring(tab, theirs)
      if tab.is_visible("Tick them all") { tab.click("Tick them all") }
      tab.click("Add to my plan")
    }
  }

  plan
}

test "Enter never changes the record, and a question is only asked of a change that does" {
  set_time_limit(240s)
  route = each(Route.all)
  tab = open_plan(Plan {})
  tab.click(if route is :product_form | :csv_file { "Products" } else { "A week earlier" })
  var questions = 0
  for seed in 0..10 {
    before = make_change(tab, route, seed)
    was_asked = tab.is_visible("Correct the past")
    if was_asked { tab.press("enter") }
    expect changed_facts(before, stored_plan(tab)) == []
    if tab.is_visible("Cancel") { tab.click("Cancel") }
    if not was_asked { continue }

    questions += 1
    _ = make_change(tab, route, seed)
    tab.click("Correct the past")
    expect changed_facts(before, stored_plan(tab)) != []
  }

  expect 0 < questions < 10
}
