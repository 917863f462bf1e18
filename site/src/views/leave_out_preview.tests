import json
import test_tabs { BrowserTab, css, role, wait }
import ../rules/fixtures { except, exception, jabon_and_talco, offer, on_both, product, with_antes }
import ../rules/offer as offers { Offer }
import ../rules/plan { Plan }
import ./helpers { open_plan, stored_plan, tags_on, verdict_of }

with test_tabs

const leave_out = "Leave out these sales…"
const all_clear = "Nothing sells below cost"

fn given_up(tab: BrowserTab) -> List<Text> { tab.texts(css(".given-up li")) }
fn cautions(tab: BrowserTab) -> List<Text> { tab.texts(css(".caution")) }
fn gives_way(tab: BrowserTab, name: Str) -> Bool { tab.is_checked(role(:radio, name)) }

const weekend =
  jabon_and_talco([with_antes(on_both("Mes", 25, 2, 31)), on_both("Flash", 25, 13, 14)])

test "a month's offer gives up one product for a weekend, in one step to undo" {
  tab = open_plan(weekend)
  expect tab.texts(css(".clash .row button"))
    == ["Preview 13-day trim", "Stop combining…", leave_out]
  tab.click(leave_out)
  expect gives_way(tab, "Mes") and given_up(tab) == ["13–14 Mar · All regions · Jabón"]
  expect tab.texts(css(".outcome dd")) == ["1 product sells below cost on 2 days", all_clear]
  expect tab.is_visible("Jabón, 13–14 Mar: $75.00") and cautions(tab) == []
  expect stored_plan(tab) == weekend
  tab.click("Apply")
  expect verdict_of(tab) == all_clear
  for price in ["2–12 Mar: $75.00", "13–14 Mar: $75.00", "15–31 Mar: $75.00"] {
    expect tab.is_visible("Jabón, {price}")
  }

  expect tab.is_visible("Talco, 13–14 Mar: $56.25")
  expect tags_on(tab, "Jabón", [20]) == ["$75.00 Antes $100.00 Ahorras $25.00"]
  tab.click("Undo")
  expect stored_plan(tab) == weekend and tab.texts(css(".clash h3")) == ["Offers stack, 13–14 Mar"]
}

test "the offer that's chosen gives up just the products, regions and days that lose" {
  a = except(on_both("A", 25, 2, 31), [exception(15, 16, skus: ["Talco"], regions: [:sureste])])
  b = Offer { ..on_both("B", 25, 13, 16), regions: [:centro, :sureste] }
  tab = open_plan(Plan {
    products: [product("Jabón", changes: [(14, 12_000)]), product("Talco")],
    offers: [a, b],
  })

  tab.click(leave_out)
  tab.click(role(:radio, "B"))
  expect given_up(tab) == [
    "13 Mar · Centro and Sureste · Jabón",
    "13–16 Mar · Centro · Talco",
    "13–14 Mar · Sureste · Talco",
  ]
  tab.click("Apply")
  expect verdict_of(tab) == all_clear and stored_plan(tab).offers[0] == a
  expect tags_on(tab, "Jabón", [14]) == ["$67.50"]
  expect tags_on(tab, "Talco", [15], region: "Sureste") == ["$75.00 Ahorras $25.00"]
  tab.click("Prices for 15–16 Mar")
  expect tab.texts(css("tbody tr:last-child > *"))[..3] == ["Talco", "Sureste", "B"]
}

test "an offer that's too deep gives up a product from today, and its past loss gets no remedy" {
  set_time_limit(120s)
  tab = open_plan(jabon_and_talco([
    on_both("Fuerte", 45, -5, 9),
    with_antes(on_both("Quincena", 10, 15, 20)),
  ]))
  weeks_back = each(0, 4)
  for _ in 0..weeks_back { tab.click("A week earlier") }
  expect tab.texts(css(".clash .row > *")) == [leave_out]
  tab.click(leave_out)
  expect given_up(tab) == ["1–9 Mar · All regions · Jabón"] and cautions(tab) == []
  tab.click("Apply")
  expect tab.count(css("dialog")) == 0
  expect tags_on(tab, "Jabón", [0, 1, 9, 15])
    == ["$55.00 Ahorras $45.00", "$100.00", "$100.00", "$90.00 Antes $100.00 Ahorras $10.00"]
  expect tags_on(tab, "Talco", [0, 1, 9, 15])
    == ["$55.00 Ahorras $45.00", "$55.00 Ahorras $45.00", "$55.00 Ahorras $45.00", "$90.00"]
  expect tab.texts(css(".early .reach"))
    == ["Talco: $100.00 stands for only 5 of 14 days, as Fuerte ends on 9 Mar. All regions."]
  for _ in weeks_back..4 { tab.click("A week earlier") }
  expect tab.texts(css(".clash h3")) == ["Too deep by itself, 23–28 Feb"]
  expect tab.count(css(".clash .row")) == 0
}

test "offers whose loss is all past get no remedy, though their bars still overlap" {
  a = except(on_both("A", 25, -5, 9), [exception(1, 9, skus: ["Jabón"])])
  tab = open_plan(jabon_and_talco([a, on_both("B", 25, -2, 9)]))
  tab.click("A week earlier")
  expect tab.texts(css(".clash h3")) == ["Offers stack, 26–28 Feb"]
  expect tab.count(css(".clash .row")) == 0
}

test "the preview warns of a lost regular price, and of an offer that would never run" {
  is_alone = each(false, true)
  fuerte = Offer {
    ..on_both("Fuerte", 45, 10, 11),
    skus: if is_alone { ["Jabón"] } else { ["Jabón", "Talco"] },
  }

  tab = open_plan(jabon_and_talco([
    on_both("Uno", 10, 2, 9),
    fuerte,
    with_antes(on_both("Dos", 10, 12, 20)),
  ]))
  expect tags_on(tab, "Jabón", [12]) == ["$90.00 Antes $100.00 Ahorras $10.00"]
  tab.click(leave_out)
  lost = "It would then be too soon for Dos to say “Antes”."
  if is_alone {
    expect cautions(tab) == ["Fuerte would never run.", lost]
  } else {
    expect cautions(tab) == [lost]
    tab.click("Apply")
    expect tags_on(tab, "Jabón", [12]) == ["$90.00"]
    expect tags_on(tab, "Talco", [12]) == ["$90.00 Antes $100.00 Ahorras $10.00"]
  }
}

test "the preview names every product, and says that a running offer would never run again" {
  skus = List.filled_by(120, i => "P{i}")
  deep = Offer { ..offer("Fuerte", :percent_off(45), first: 0), skus }
  tab = open_plan(Plan { products: skus.map(sku => product(sku)), offers: [deep] })
  tab.click(leave_out)
  expect given_up(tab) == ["1–10 Mar · All regions · {skus[..119].join(", ")} and P119"]
  expect cautions(tab) == ["Fuerte would never run again."]
}

test "another cause of the same loss gets its own card" {
  tab = open_plan(jabon_and_talco([
    on_both("A", 25, 5, 6), on_both("B", 26, 5, 6), on_both("C", 27, 5, 6),
  ]))
  expect tab.texts(css(".clash .culprit button")) == ["C", "B"]
  tab.click(leave_out)
  expect gives_way(tab, "C")
  expect tab.texts(css(".outcome dd"))[1] == "1 product sells below cost on 2 days"
  tab.click("Apply")
  expect tab.is_visible("Jabón, 5–6 Mar: $55.50, below cost")
  expect tab.texts(css(".clash .culprit button")) == ["B", "A"]
  for step in [leave_out, "Apply"] { tab.click(step) }
  expect stored_plan(tab).offers.map(it => it.exceptions.size) == [0, 1, 1]
  expect tab.is_visible("Jabón, 5–6 Mar: $75.00") and tab.is_visible("Talco, 5–6 Mar: $40.51")
  expect verdict_of(tab) == all_clear
}

test "a list price under cost has no offer to leave out" {
  tab = open_plan(Plan { products: [product("Jabón", changes: [(5, 5000)])] })
  expect tab.count(css(".clash")) == 1 and tab.count(css(".clash .row")) == 0
}

test "nothing is left out if the date has changed since the preview" {
  tab = open_plan(weekend)
  tab.click(leave_out)
  wait(24h)
  tab.click("Apply")
  expect stored_plan(tab) == weekend
    and tab.is_visible("The date has changed, so preview it again.")
}

test "no remedy is applied if another tab has changed the plan, even unheard" {
  tab = open_plan(weekend)
  tab.click(each(leave_out, "Preview 13-day trim", "Stop combining…"))
  theirs = weekend.with_offers([on_both("Flash", 25, 20, 21)])
  is_heard = each(true, false)
  tab.store(:local, "plan", json.encode(theirs), is_heard: is_heard)
  if not is_heard {
    tab.click("Apply")
    expect tab.is_visible("The plan has changed, so preview it again.")
  }

  expect stored_plan(tab) == theirs and tab.texts(css(".clash h3")) == ["Offers stack, 20–21 Mar"]
}
