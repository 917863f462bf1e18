import test_tabs { BrowserTab, css, open_tab }

with test_tabs

fn tab_after(text: Str) -> BrowserTab {
  tab = open_tab("/")
  tab.click("Products")
  tab.click("Import…")
  tab.add_file("catalog.csv", "text/csv", text.bytes)
  tab.drop_files(css(".drop-zone"), ["catalog.csv"])
  tab
}

fn row(tab: BrowserTab, number: Int) -> Text {
  tab.texts(css("tbody tr:nth-child({number}) > *")).join("|")
}

test "a file adds new products, and gives a known one its next price" {
  tab = tab_after("{example_catalog}\nh202,Pasta dental,toiletries,25,45,2027-04-01\n")
  expect tab.is_visible("Added or changed 2 products.")
  expect row(tab, 6) == "Pasta dental|H202|Toiletries|$25.00|$42.50|$45.00 from 1 Apr"
  expect row(tab, 9) == "Talco|B200|Baby|$20.00|$35.50|"
}

test "one bad row refuses the whole file" {
  tab = tab_after("{example_catalog}\nB201,Aceite,baby,-4,45,2027-04-01\n")
  expect tab.is_visible(
    "Nothing was imported. B201 Aceite: Enter the cost, from $0.01 to $1,000,000."
  )
  expect tab.stored(:local, "plan") is none
}

test "a fraction of a centavo is refused, and not rounded" {
  tab = tab_after(example_catalog.replace("35.50", "35.505"))
  expect tab.has_text(css("dialog .alert"), "price") and tab.stored(:local, "plan") is none
}
