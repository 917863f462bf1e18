// The steps and readings that several page tests share.
import json
import test_tabs { BrowserTab, css, open_tab }
import ../rules/days { date_of }
import ../rules/fixtures { csv_header, march }
import ../rules/plan { Plan }

// A test's clock starts on Monday 1 March 2027.
pub fn open_plan(plan: Plan) -> BrowserTab {
  tab = open_tab("/")
  tab.store(:local, "plan", json.encode(plan))
  tab
}

pub fn verdict_of(tab: BrowserTab) -> Text { tab.texts(css(".verdict")).join("") }

pub fn stored_plan(tab: BrowserTab) -> Plan {
  json.try_decode<Plan>(tab.stored(:local, "plan") else "") else panic("no plan is saved")
}

pub fn table_row(tab: BrowserTab, number: Int) -> Text {
  tab.texts(css("tbody tr:nth-child({number}) > *")).join(" | ")
}

// What the foot of an offer's form says.
pub fn form_notes(tab: BrowserTab) -> List<Text> { tab.texts(css(".check p")) }

// The buttons of "Change the past?".
pub fn choices(tab: BrowserTab) -> List<Text> { tab.texts(css(".past-question button")) }

// The shelf tag in the price check that's open.
pub fn tag(tab: BrowserTab) -> Text { tab.texts(css(".tag > *")).join(" ") }

// Opens the price check of a price on the calendar.
pub fn tag_of(tab: BrowserTab, price: Str) -> Text {
  tab.click(price)
  tag(tab)
}

// A product's shelf tags on some days of March, as its price check shows them.
pub fn tags_on(tab: BrowserTab, name: Str, days: [Int], region: Str = "Centro") -> List<Text> {
  tab.press_in(css(".cell:first-child button[aria-label^='{name}']"), "enter")
  tab.type("Bought in", region)
  tags = days.map(day => {
    tab.type("Bought on", "{date_of(march(day))}")
    tab.texts(css(".tag > :not(figcaption)")).join(" ")
  })

  tab.click("Close")
  tags
}

pub fn open_offer(tab: BrowserTab, id: Str) { tab.press_in(css("#lane-{id} button"), "enter") }

// Adds one to the form that's open, for all regions and no product yet.
pub fn add_exception(tab: BrowserTab, first: Str, last: Str) {
  tab.click("Add an exception")
  tab.type(css(".exception:nth-last-child(2) .fields > :first-child input"), first)
  tab.type(css(".exception:nth-last-child(2) .fields > :last-child input"), last)
}

pub fn choose_file(tab: BrowserTab, name: Str, text: Str) {
  tab.add_file(name, "text/plain", text.bytes)
  tab.type(css("input[type=file]"), name)
}

pub fn drop_file(tab: BrowserTab, name: Str, text: Str) {
  tab.add_file(name, "text/plain", text.bytes)
  tab.drop_files(css(".drop-zone"), [name])
}

// Imports a CSV file that has these rows, and stays on the Products screen.
pub fn import_rows(tab: BrowserTab, rows: [Text]) {
  for step in ["Products", "Import…"] { tab.click(step) }
  choose_file(tab, "list.csv", "{csv_header}\n{rows.join("\n")}")
}

// Gives a file to "Add a colleague's plan…", and leaves that dialog open.
pub fn bring_file(tab: BrowserTab, text: Str) {
  for step in ["Plan", "Add a colleague's plan…"] { tab.click(step) }
  drop_file(tab, "theirs.json", text)
}

pub fn bring(tab: BrowserTab, theirs: Plan) { bring_file(tab, json.encode(theirs)) }
