import test_tabs { BrowserTab, css }
import ../rules/fixtures { offer, product, span, with_antes }
import ../rules/plan { Plan }
import ./helpers { open_plan, stored_plan, tag_of }

with test_tabs

const febrero = offer("Febrero", :percent_off(10), first: -13, last: 2)
const febrero_bar = "Febrero, 10% off, 15 Feb – 2 Mar"

fn choices(tab: BrowserTab) -> List<Text> { tab.texts(css(".past-question button")) }
fn named(tab: BrowserTab) -> List<Text> { tab.texts(css(".past-question li")) }

test "a price that's typed over the one in force starts today, unless the past is corrected" {
  marzo = with_antes(offer("Marzo", :percent_off(10), first: 3, last: 10))
  plan = Plan { products: [product("soap")], offers: [marzo] }
  tab = open_plan(plan)
  for step in ["Products", "soap"] { tab.click(step) }
  tab.type("Price 1", "200")
  tab.click("Save product")
  expect choices(tab) == ["Start the new price today", "Correct the past", "Cancel"]
  expect named(tab) == ["List price of soap: 4 May 2026 – 28 Feb 2027"]
  tab.click(css(".past-question button", text: "Cancel"))
  expect stored_plan(tab) == plan and tab.value("Price 1") == "200"

  tab.click("Save product")
  if each(true, false) {
    for step in ["Start the new price today", "Calendar"] { tab.click(step) }
    expect stored_plan(tab).products == [product("soap", changes: [(1, 20_000)])]
    expect tag_of(tab, "soap, 3–10 Mar: $180.00") == "Oferta $180.00"
    expect tab.has_text(css(".notes"), "$200.00 has stood for 2 days")
  } else {
    for step in ["Correct the past", "Calendar"] { tab.click(step) }
    expect tag_of(tab, "soap, 3–10 Mar: $180.00") == "Oferta $180.00 Antes $200.00"
  }
}

test "deleting a running offer ends it yesterday, unless the past is corrected" {
  marzo = with_antes(offer("Marzo", :percent_off(10), first: 8, last: 14))
  plan = Plan { products: [product("soap")], offers: [febrero, marzo] }
  tab = open_plan(plan)
  tab.click(febrero_bar)
  tab.type("Name", "Otro")
  tab.click("Delete")
  expect choices(tab) == ["End it yesterday", "Correct the past", "Cancel"]
  expect named(tab) == ["Febrero: 15–28 Feb"]
  tab.press("escape")
  expect stored_plan(tab) == plan and tab.value("Name") == "Otro" and choices(tab).is_empty()

  tab.click("Delete")
  if each(true, false) {
    tab.click("End it yesterday")
    expect stored_plan(tab).offers.map(it => (it.name, it.span))
      == [("Febrero", span(-13, 0)), ("Marzo", marzo.span)]
    expect tag_of(tab, "soap, 8–14 Mar: $90.00") == "Oferta $90.00"
    expect tab.has_text(css(".notes"), "$100.00 has stood for 7 days")
  } else {
    tab.click("Correct the past")
    expect stored_plan(tab).offers == [marzo]
    expect tag_of(tab, "soap, 8–14 Mar: $90.00") == "Oferta $90.00 Antes $100.00"
  }

  for step in ["Close", "Marzo, 10% off, 8–14 Mar", "Delete"] { tab.click(step) }
  expect stored_plan(tab).offer("Marzo") is none
}
