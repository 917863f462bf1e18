import test_tabs { BrowserTab, css, open_tab }
import ../rules/fixtures { march, offer, on_jabon, product }
import ../rules/plan { Plan }
import ../rules/product as products { ListPrice, Product }
import ./helpers { choose_file, open_plan, stored_plan, verdict_of }

with test_tabs

fn tab_after(text: Str) -> BrowserTab {
  tab = open_tab("/")
  tab.click("Products")
  tab.click("Import…")
  tab.add_file("catalog.csv", "text/csv", text.bytes)
  tab.drop_files(css(".drop-zone"), ["catalog.csv"])
  tab
}

fn row(tab: BrowserTab, number: Int) -> Text {
  tab.texts(css("tbody tr:nth-child({number}) > *")).join("|")
}

test "a file adds new products, and gives a known one its next price" {
  tab = tab_after("{example_catalog}\nh202,Pasta dental,toiletries,25,45,2027-04-01\n")
  expect tab.is_visible("Added or changed 2 products.")
  expect row(tab, 6) == "Pasta dental|H202|Toiletries|$25.00|$42.50|$45.00 from 1 Apr"
  expect row(tab, 9) == "Talco|B200|Baby|$20.00|$35.50|"
}

test "one bad row refuses the whole file" {
  tab = tab_after("{example_catalog}\nB201,Aceite,baby,-4,45,2027-04-01\n")
  expect tab.is_visible(
    "Nothing was imported. B201 Aceite: Enter the cost, from $0.01 to $1,000,000."
  )
  expect tab.stored(:local, "plan") is none
}

test "a fraction of a centavo is refused, and not rounded" {
  tab = tab_after(example_catalog.replace("35.50", "35.505"))
  expect tab.has_text(css("dialog .alert"), "price") and tab.stored(:local, "plan") is none
}

// Soap costs $60, and an offer sells it for $55 this week.
fn tab_with_loss_after(cost: Int, since: Str) -> BrowserTab {
  sale = offer("A", :percent_off(45), first: 2, last: 9)
  tab = open_plan(Plan { products: [product("soap")], offers: [sale] })
  for step in ["Products", "Import…"] { tab.click(step) }
  choose_file(
    tab,
    "list.csv",
    "sku,name,category,cost,price,since\nsoap,soap,toiletries,{cost},95,{since}",
  )
  tab
}

test "next month's lower cost doesn't hide this week's loss" {
  tab = tab_with_loss_after(50, "2027-04-01")
  expect stored_plan(tab).products == [product("soap", changes: [(32, 9500)])]
  expect tab.is_visible(
    "Added or changed 1 product. Didn't take 1 product's lower cost, as it's dated after today."
  )
  tab.click("Calendar")
  expect tab.texts(css(".clash dd")).last() == "−$5.00"
}

test "a higher cost is taken at once, and so is a lower one that's dated today" {
  (cost, since) = each((65, "2027-04-01"), (50, "2027-03-01"))
  tab = tab_with_loss_after(cost, since)
  expect stored_plan(tab).products[0].cost == cost * 100
  expect tab.is_visible("Added or changed 1 product.")
}

fn import_rows(tab: BrowserTab, rows: [Text]) {
  for step in ["Products", "Import…"] { tab.click(step) }
  choose_file(tab, "list.csv", "sku,name,category,cost,price,since\n{rows.join("\n")}")
  tab.click("Calendar")
}

fn jabon_row(cost: Int, price: Int, since: Str) -> Text {
  "Jabón,Jabón,toiletries,{cost},{price},{since}"
}

fn cost_and_verdict(tab: BrowserTab) -> (Int, Text) {
  (stored_plan(tab).products[0].cost, verdict_of(tab))
}

test "last year's price list can raise a cost, but only the newest can lower it" {
  prices = [
    ListPrice { from: march(-364), amount: 9000 },
    ListPrice { from: march(-58), amount: 10_000 },
  ]
  tab = open_plan(Plan {
    products: [Product { ..product("Jabón"), prices }],
    offers: [on_jabon("A", 45, 2, 9)],
  })

  match each("older", "older and dearer", "newest") {
    "older" => {
      import_rows(tab, [jabon_row(50, 90, "2026-03-01")])
      expect cost_and_verdict(tab) == (6000, "1 product sells below cost on 8 days")
      expect tab.is_visible(
        "Added or changed 0 products. Didn't take 1 product's lower cost, as it has a newer list price than the file."
      )
    }
    "older and dearer" => {
      import_rows(tab, [jabon_row(70, 90, "2026-03-01")])
      expect cost_and_verdict(tab) == (7000, "1 product sells below cost on 8 days")
      expect tab.is_visible("Added or changed 1 product.")
    }
    else => {
      import_rows(tab, [jabon_row(50, 100, "2027-01-01")])
      expect cost_and_verdict(tab) == (5000, "Nothing sells below cost")
      expect tab.is_visible("Added or changed 1 product.")
    }
  }
}

test "today's price list doesn't undo next month's cost, unless it has next month's row too" {
  tab = open_plan(Plan { products: [product("Jabón")], offers: [on_jabon("A", 38, 33, 39)] })
  import_rows(tab, [jabon_row(65, 100, "2027-04-01")])
  expect cost_and_verdict(tab) == (6500, "1 product sells below cost on 7 days")
  import_rows(tab, [jabon_row(60, 100, "2027-03-01")])
  expect cost_and_verdict(tab) == (6500, "1 product sells below cost on 7 days")
  import_rows(tab, [jabon_row(60, 100, "2027-03-01"), jabon_row(60, 100, "2027-04-01")])
  expect cost_and_verdict(tab) == (6000, "Nothing sells below cost")
}

test held_text {
  [:not_yet, :not_yet]            => "Didn't take 2 products' lower costs, as they're dated after today."
  [:outdated, :outdated]          => "Didn't take 2 products' lower costs, as they have newer list prices than the file."
  [:not_yet, :outdated, :not_yet] => "Didn't take 3 products' lower costs, as 2 are dated after today, and 1 has a newer list price than the file."
}
