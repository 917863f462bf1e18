import test_tabs { BrowserTab, css, open_tab }
import ../rules/fixtures { offer, product }
import ../rules/plan { Plan }
import ./helpers { choose_file, open_plan, stored_plan }

with test_tabs

fn tab_after(text: Str) -> BrowserTab {
  tab = open_tab("/")
  tab.click("Products")
  tab.click("Import…")
  tab.add_file("catalog.csv", "text/csv", text.bytes)
  tab.drop_files(css(".drop-zone"), ["catalog.csv"])
  tab
}

fn row(tab: BrowserTab, number: Int) -> Text {
  tab.texts(css("tbody tr:nth-child({number}) > *")).join("|")
}

test "a file adds new products, and gives a known one its next price" {
  tab = tab_after("{example_catalog}\nh202,Pasta dental,toiletries,25,45,2027-04-01\n")
  expect tab.is_visible("Added or changed 2 products.")
  expect row(tab, 6) == "Pasta dental|H202|Toiletries|$25.00|$42.50|$45.00 from 1 Apr"
  expect row(tab, 9) == "Talco|B200|Baby|$20.00|$35.50|"
}

test "one bad row refuses the whole file" {
  tab = tab_after("{example_catalog}\nB201,Aceite,baby,-4,45,2027-04-01\n")
  expect tab.is_visible(
    "Nothing was imported. B201 Aceite: Enter the cost, from $0.01 to $1,000,000."
  )
  expect tab.stored(:local, "plan") is none
}

test "a fraction of a centavo is refused, and not rounded" {
  tab = tab_after(example_catalog.replace("35.50", "35.505"))
  expect tab.has_text(css("dialog .alert"), "price") and tab.stored(:local, "plan") is none
}

// Soap costs $60, and an offer sells it for $55 this week.
fn tab_with_loss_after(cost: Int, since: Str) -> BrowserTab {
  sale = offer("A", :percent_off(45), first: 2, last: 9)
  tab = open_plan(Plan { products: [product("soap")], offers: [sale] })
  for step in ["Products", "Import…"] { tab.click(step) }
  choose_file(
    tab,
    "list.csv",
    "sku,name,category,cost,price,since\nsoap,soap,toiletries,{cost},95,{since}",
  )
  tab
}

test "next month's lower cost doesn't hide this week's loss" {
  tab = tab_with_loss_after(50, "2027-04-01")
  expect stored_plan(tab).products == [product("soap", changes: [(32, 9500)])]
  expect tab.is_visible(
    "Added or changed 1 product. Didn't take 1 product's lower cost, as it's dated after today."
  )
  tab.click("Calendar")
  expect tab.texts(css(".clash dd")).last() == "−$5.00"
}

test "a higher cost is taken at once, and so is a lower one that's dated today" {
  (cost, since) = each((65, "2027-04-01"), (50, "2027-03-01"))
  tab = tab_with_loss_after(cost, since)
  expect stored_plan(tab).products[0].cost == cost * 100
  expect tab.is_visible("Added or changed 1 product.")
}
