import json
import test_tabs { BrowserTab, css, role, wait }
import ../rules/fixtures { csv_header, jabon_and_talco, offer, product, span, with_antes }
import ../rules/offer as offers { Offer }
import ../rules/plan { Plan }
import ./helpers {
  add_exception, bring, choices, choose_file, import_rows, open_offer, open_plan, stored_plan,
  tag_of, tags_on,
}

with test_tabs

const febrero = offer("Febrero", :percent_off(10), first: -13, last: 2)
const febrero_bar = "Febrero, 10% off, 15 Feb – 2 Mar"

fn named(tab: BrowserTab) -> List<Text> { tab.texts(css(".past-question li")) }

test "a price that's typed over the one in force starts today, unless the past is corrected" {
  marzo = with_antes(offer("Marzo", :percent_off(10), first: 3, last: 10))
  plan = Plan { products: [product("Jabón")], offers: [marzo] }
  tab = open_plan(plan)
  for step in ["Products", "Jabón"] { tab.click(step) }
  tab.type("Price 1", "200")
  tab.click("Save product")
  expect choices(tab) == ["Start the new price today", "Correct the past", "Cancel"]
  expect named(tab) == ["List price of Jabón: 4 May 2026 – 28 Feb 2027"]
  tab.click(css(".past-question button", text: "Cancel"))
  expect stored_plan(tab) == plan and tab.value("Price 1") == "200"

  tab.click("Save product")
  if each(true, false) {
    expect tab.is_focused("Start the new price today")
    for step in ["Start the new price today", "Calendar"] { tab.click(step) }
    expect stored_plan(tab).products == [product("Jabón", changes: [(1, 20_000)])]
    expect tag_of(tab, "Jabón, 3–10 Mar: $180.00") == "Oferta $180.00"
    expect tab.has_text(css(".notes"), "$200.00 has stood for 2 days")
  } else {
    for step in ["Correct the past", "Calendar"] { tab.click(step) }
    expect tag_of(tab, "Jabón, 3–10 Mar: $180.00") == "Oferta $180.00 Antes $200.00 Ahorras $20.00"
  }
}

test "deleting a running offer ends it yesterday, unless the past is corrected" {
  marzo = with_antes(offer("Marzo", :percent_off(10), first: 8, last: 14))
  plan = Plan { products: [product("Jabón")], offers: [febrero, marzo] }
  tab = open_plan(plan)
  tab.click(febrero_bar)
  tab.type("Name", "Otro")
  tab.click("Delete")
  expect choices(tab) == ["End it yesterday", "Correct the past", "Cancel"]
  expect named(tab) == ["Febrero: 15–28 Feb"]
  tab.press("escape")
  expect stored_plan(tab) == plan and tab.value("Name") == "Otro" and choices(tab).is_empty()

  tab.click("Delete")
  if each(true, false) {
    tab.press("enter")
    expect tab.is_visible("Febrero ended yesterday.")
    expect stored_plan(tab).offers.map(it => (it.name, it.span))
      == [("Febrero", span(-13, 0)), ("Marzo", marzo.span)]
    expect tag_of(tab, "Jabón, 8–14 Mar: $90.00") == "Oferta $90.00"
    expect tab.has_text(css(".notes"), "$100.00 has stood for 7 days")
  } else {
    tab.click("Correct the past")
    expect stored_plan(tab).offers == [marzo]
    expect tag_of(tab, "Jabón, 8–14 Mar: $90.00") == "Oferta $90.00 Antes $100.00 Ahorras $10.00"
  }

  for step in ["Close", "Marzo, 10% off, 8–14 Mar", "Delete"] { tab.click(step) }
  expect stored_plan(tab).offer("Marzo") is none
}

const running = Plan { products: [product("Jabón")], offers: [febrero] }

fn edit_febrero(tab: BrowserTab, field: Str, text: Str) {
  tab.press_in(css("#lane-Febrero button"), "enter")
  tab.type(field, text)
  tab.press_in("Name", "enter")
}

// The question has just two choices, Enter picks Cancel, and that saves nothing.
fn expect_question(tab: BrowserTab, changes: [Text], plan: Plan = running) {
  expect named(tab) == changes and choices(tab) == ["Correct the past", "Cancel"]
  tab.press("enter")
  expect choices(tab).is_empty() and stored_plan(tab) == plan and tab.is_disabled("Undo")
}

test "a running offer can be renamed, or end on any day from yesterday on, unasked" {
  tab = open_plan(running)
  edit_febrero(tab, "Name", "Otro")
  edit_febrero(tab, "Last day", "2027-03-05")
  expect tab.is_visible("Otro, 10% off, 15 Feb – 5 Mar")
  edit_febrero(tab, "Last day", "2027-02-28")
  expect stored_plan(tab).offers.map(it => it.span) == [span(-13, 0)]
}

test "an offer's form asks before it takes a past day or a region" {
  tab = open_plan(running)
  edit_febrero(tab, "Last day", "2027-02-27")
  expect_question(tab, ["Febrero: 28 Feb"])
  expect tab.value("Last day") == "2027-02-27"
  tab.press_in(role(:checkbox, "Centro"), "space")
  tab.click("Save offer")
  expect_question(tab, ["Febrero: 15–28 Feb"])
  tab.type("Last day", "2027-03-02")
  tab.click("Save offer")
  expect named(tab) == ["Febrero: 15–28 Feb"]
  expect choices(tab) == ["Change it from today", "Correct the past", "Cancel"]
  tab.click("Correct the past")
  expect stored_plan(tab).offers
    == [Offer { ..febrero, regions: [:noroeste, :noreste, :occidente, :sureste] }]
}

test "a running offer's products and regions can change from today" {
  set_time_limit(120s)
  tab = open_plan(jabon_and_talco([Offer { ..febrero, span: span(-13, 10) }]))
  open_offer(tab, "Febrero")
  tab.press_in(role(:checkbox, "Centro"), "space")
  for step in ["Add all Toiletries", "Save offer"] { tab.click(step) }
  expect tab.is_focused("Change it from today")
  tab.press("enter")
  expect tab.texts(css(".offer-lane small")) == ["Ana · All regions, with exceptions"]
  expect tags_on(tab, "Jabón", [0, 1]) == ["$90.00 Ahorras $10.00", "$100.00"]
  expect tags_on(tab, "Talco", [0, 1]) == ["$100.00", "$100.00"]
  expect tags_on(tab, "Jabón", [0, 1], region: "Sureste")
    == ["$90.00 Ahorras $10.00", "$90.00 Ahorras $10.00"]
  expect tags_on(tab, "Talco", [0, 1], region: "Sureste") == ["$100.00", "$90.00 Ahorras $10.00"]

  edit_febrero(tab, "Last day", "2027-03-20")
  expect tab.is_visible("Febrero, 10% off, 15 Feb – 20 Mar") and choices(tab).is_empty()
  for name in ["Jabón", "Talco"] {
    expect tags_on(tab, name, [11, 20]) == ["$100.00", "$100.00"]
  }

  open_offer(tab, "Febrero")
  add_exception(tab, "2027-02-27", "2027-03-03")
  tab.click(css("[aria-label='Exception 3'] label", text: "All products"))
  tab.click("Save offer")
  expect named(tab) == ["Febrero: 27–28 Feb"] and choices(tab) == ["Correct the past", "Cancel"]
}

test "a new offer asks if it begins before today" {
  tab = open_plan(running)
  tab.click("New offer")
  tab.type("Name", "Nueva")
  tab.type("First day", "2027-02-25")
  tab.type("Last day", "2027-03-04")
  for step in ["Add all Toiletries", "Save offer"] { tab.click(step) }
  expect_question(tab, ["Nueva: 25–28 Feb"])
}

test "moving a running bar by a key asks, and a correction is one step that undoes unasked" {
  tab = open_plan(running)
  tab.press_in(febrero_bar, "right")
  expect_question(tab, ["Febrero: 15 Feb"])
  tab.press("left")
  tab.click("Correct the past")
  expect tab.is_visible("Febrero, 10% off, 14 Feb – 1 Mar")
  tab.click("Undo")
  expect stored_plan(tab) == running and tab.is_disabled("Undo")
  tab.click("Redo")
  expect tab.is_visible("Febrero, 10% off, 14 Feb – 1 Mar")
}

test "dragging a running bar asks" {
  tab = open_plan(running)
  lane = css("#lane-Febrero .track")
  box = tab.bounding_box(lane)
  tab.point_at(lane, 0.8 * box.width / 42.0, box.height / 2.0)
  tab.pointer_down()
  tab.point_at(lane, 1.8 * box.width / 42.0, box.height / 2.0)
  tab.pointer_up()
  expect_question(tab, ["Febrero: 15 Feb"])
  expect tab.is_visible(febrero_bar) and tab.count(css("dialog")) == 0
}

test "dating a price from earlier asks, since the product had none then" {
  tab = open_plan(running)
  for step in ["Products", "Jabón"] { tab.click(step) }
  tab.type("Start of price 1", "2026-04-01")
  tab.click("Save product")
  expect_question(tab, ["List price of Jabón: 1 Apr – 3 May 2026"])
}

test "a CSV file asks once for all its rows, and a new product brings its past unasked" {
  tab = open_plan(running)
  (raised, talco) =
    ("Jabón,Jabón,toiletries,60,200,2027-01-01", "TALCO,Talco,baby,20,35,2026-06-01")
  import_rows(tab, [raised, talco])
  expect_question(tab, ["List price of Jabón: 1 Jan – 28 Feb"])
  choose_file(tab, "new.csv", "{csv_header}\n{talco}")
  expect tab.is_visible("Added or changed 1 product.")
  import_rows(tab, [raised, "TALCO,Talco,baby,20,36,2027-02-28"])
  expect named(tab) == ["List price of Jabón: 1 Jan – 28 Feb", "List price of Talco: 28 Feb"]
  tab.click("Correct the past")
  expect tab.is_visible("Added or changed 2 products.") and tab.count(css("dialog")) == 0
}

test "a colleague's plan asks about past days on my products, and not on new ones" {
  on_talco = Offer { ..febrero, id: "Talco", name: "Talco", skus: ["Talco"] }
  theirs = Plan {
    products: [product("Jabón"), product("Talco")],
    offers: [on_talco, offer("Suya", :percent_off(5), first: -1)],
  }

  tab = open_plan(running)
  bring(tab, theirs)
  tab.click("Add to my plan")
  expect_question(tab, ["Suya: 27–28 Feb"])
  expect tab.is_enabled("Add to my plan")
}

test "deleting an offer that's over asks, and deleting its product doesn't" {
  over = Plan { ..running, offers: [Offer { ..febrero, span: span(-13, 0) }] }
  tab = open_plan(over)
  tab.click("A week earlier")
  tab.press_in(css("#lane-Febrero button"), "enter")
  tab.click("Delete")
  expect_question(tab, ["Febrero: 15–28 Feb"], plan: over)
  for step in ["Cancel", "Products", "Jabón", "Delete", "Delete it"] { tab.click(step) }
  expect stored_plan(tab) == Plan {}
}

test "starting over asks nothing more, even if a SKU comes back with another past" {
  tab = open_plan(Plan { products: [product("B101")] })
  for step in ["Plan", "Load the sample…", "Replace"] { tab.click(step) }
  expect stored_plan(tab).offers.size == 7
}

test "a day becomes past at midnight, though the page has kept the focus" {
  today_on = Plan { ..running, offers: [offer("A", :percent_off(5))] }
  tab = open_plan(today_on)
  wait(24h)
  tab.press_in(css("#lane-A button"), "right")
  expect_question(tab, ["A: 1 Mar"], plan: today_on)
}

test "an answer keeps what another tab saved meanwhile, and isn't stretched over more days" {
  tab = open_plan(running)
  tab.press_in(febrero_bar, "right")
  longer = Offer { ..febrero, span: span(-20, 2) }
  tab.store(
    :local,
    "plan",
    json.encode(Plan { ..running, offers: [longer] }),
    is_heard: each(true, false),
  )
  tab.click("Correct the past")
  expect named(tab) == ["Febrero: 8 Feb"] and tab.is_focused("Cancel")
  renamed = Offer { ..longer, owner: "Beto" }
  tab.store(:local, "plan", json.encode(Plan { ..running, offers: [renamed] }))
  tab.click("Correct the past")
  expect stored_plan(tab).offers == [Offer { ..renamed, span: span(-19, 3) }]
}
