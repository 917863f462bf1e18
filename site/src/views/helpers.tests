import json
import test_tabs { BrowserTab, css, open_tab }
import ../rules/days { date_of }
import ../rules/fixtures { march }
import ../rules/plan { Plan }

// A test's clock starts on Monday 1 March 2027.
pub fn open_plan(plan: Plan) -> BrowserTab {
  tab = open_tab("/")
  tab.store(:local, "plan", json.encode(plan))
  tab
}

pub fn verdict_of(tab: BrowserTab) -> Text { tab.texts(css(".verdict")).join("") }

pub fn stored_plan(tab: BrowserTab) -> Plan {
  json.try_decode<Plan>(tab.stored(:local, "plan") else "") else panic("no plan is saved")
}

// The shelf tag of a price on the calendar.
pub fn tag_of(tab: BrowserTab, price: Str) -> Text {
  tab.click(price)
  tab.texts(css(".tag > *")).join(" ")
}

// A product's shelf tags on some days of March, as its price check shows them.
pub fn tags_on(tab: BrowserTab, name: Str, days: [Int], region: Str = "Centro") -> List<Text> {
  tab.press_in(css(".cell:first-child button[aria-label^='{name}']"), "enter")
  tab.type("Bought in", region)
  tags = days.map(day => {
    tab.type("Bought on", "{date_of(march(day))}")
    tab.texts(css(".tag > :not(figcaption)")).join(" ")
  })

  tab.click("Close")
  tags
}

pub fn open_offer(tab: BrowserTab, id: Str) { tab.press_in(css("#lane-{id} button"), "enter") }

// Adds one to the form that's open, for all regions and no product yet.
pub fn add_exception(tab: BrowserTab, first: Str, last: Str) {
  tab.click("Add an exception")
  tab.type(css(".exception:nth-last-child(2) .fields > :first-child input"), first)
  tab.type(css(".exception:nth-last-child(2) .fields > :last-child input"), last)
}

pub fn choose_file(tab: BrowserTab, name: Str, text: Str) {
  tab.add_file(name, "text/plain", text.bytes)
  tab.type(css("input[type=file]"), name)
}
