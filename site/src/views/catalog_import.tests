import test_tabs { BrowserTab, css, open_tab }
import ../rules/fixtures { jabon_and_talco, march, on_jabon, product }
import ../rules/plan { Plan }
import ../rules/product as products { ListPrice, Product }
import ./helpers { drop_file, import_rows, open_plan, stored_plan, table_row, verdict_of }

with test_tabs

const sound_row = "B200,Talco,baby,20.00,35.50,2026-06-01"

test "a file that's dropped adds new products, and gives a known one its next price" {
  tab = open_tab("/")
  for step in ["Products", "Import…"] { tab.click(step) }
  drop_file(tab, "list.csv", "{example_catalog}\nh202,Pasta dental,toiletries,25,45,2027-04-01\n")
  expect tab.is_visible("Added or changed 2 products.")
  expect table_row(tab, 6)
    == "Pasta dental | H202 | Toiletries | $25.00 | $42.50 | $45.00 from 1 Apr"
  expect table_row(tab, 9) == "Talco | B200 | Baby | $20.00 | $35.50 | "
}

test "one bad row refuses the whole file" {
  tab = open_tab("/")
  import_rows(tab, [sound_row, "B201,Aceite,baby,-4,45,2027-04-01"])
  expect tab.is_visible(
    "Nothing was imported. B201 Aceite: Enter the cost, from $0.01 to $1,000,000."
  )
  expect tab.stored(:local, "plan") is none
}

test "a fraction of a centavo is refused, and not rounded" {
  tab = open_tab("/")
  import_rows(tab, [sound_row.replace("35.50", "35.505")])
  expect tab.has_text(css("dialog .alert"), "price") and tab.stored(:local, "plan") is none
}

// Jabón costs $60, and an offer sells it for $55 this week.
const losing = Plan { products: [product("Jabón")], offers: [on_jabon("A", 45, 2, 9)] }

fn jabon_row(cost: Int, price: Int, since: Str) -> Text {
  "Jabón,Jabón,toiletries,{cost},{price},{since}"
}

test "next month's lower cost doesn't hide this week's loss" {
  tab = open_plan(losing)
  import_rows(tab, [jabon_row(50, 95, "2027-04-01")])
  expect stored_plan(tab).products == [product("Jabón", changes: [(32, 9500)])]
  expect tab.is_visible(
    "Added or changed 1 product. Didn't take 1 product's lower cost, as it's dated after today."
  )
  tab.click("Calendar")
  expect tab.texts(css(".clash dd")).last() == "−$5.00"
}

test "a higher cost is taken at once, and so is a lower one that's dated today" {
  (cost, since) = each((65, "2027-04-01"), (50, "2027-03-01"))
  tab = open_plan(losing)
  import_rows(tab, [jabon_row(cost, 95, since)])
  expect stored_plan(tab).products[0].cost == cost * 100
  expect tab.is_visible("Added or changed 1 product.")
}

fn cost_and_verdict(tab: BrowserTab) -> (Int, Text) {
  tab.click("Calendar")
  (stored_plan(tab).products[0].cost, verdict_of(tab))
}

test "last year's price list can raise a cost, but only the newest can lower it" {
  prices = [
    ListPrice { from: march(-364), amount: 9000 },
    ListPrice { from: march(-58), amount: 10_000 },
  ]
  tab = open_plan(Plan {
    products: [Product { ..product("Jabón"), prices }],
    offers: [on_jabon("A", 45, 2, 9)],
  })

  match each("older", "older and dearer", "newest") {
    "older" => {
      import_rows(tab, [jabon_row(50, 90, "2026-03-01")])
      expect cost_and_verdict(tab) == (6000, "1 product sells below cost on 8 days")
      expect tab.is_visible(
        "Added or changed 0 products. Didn't take 1 product's lower cost, as it has a newer list price than the file."
      )
    }
    "older and dearer" => {
      import_rows(tab, [jabon_row(70, 90, "2026-03-01")])
      expect cost_and_verdict(tab) == (7000, "1 product sells below cost on 8 days")
      expect tab.is_visible("Added or changed 1 product.")
    }
    else => {
      import_rows(tab, [jabon_row(50, 100, "2027-01-01")])
      expect cost_and_verdict(tab) == (5000, "Nothing sells below cost")
      expect tab.is_visible("Added or changed 1 product.")
    }
  }
}

test "today's price list doesn't undo next month's cost, unless it has next month's row too" {
  tab = open_plan(Plan { products: [product("Jabón")], offers: [on_jabon("A", 38, 33, 39)] })
  import_rows(tab, [jabon_row(65, 100, "2027-04-01")])
  expect cost_and_verdict(tab) == (6500, "1 product sells below cost on 7 days")
  import_rows(tab, [jabon_row(60, 100, "2027-03-01")])
  expect cost_and_verdict(tab) == (6500, "1 product sells below cost on 7 days")
  import_rows(tab, [jabon_row(60, 100, "2027-03-01"), jabon_row(60, 100, "2027-04-01")])
  expect cost_and_verdict(tab) == (6000, "Nothing sells below cost")
}

// Jabón will be listed at $110 from 1 May.
const rising_in_may = Plan {
  products: [product("Jabón", changes: [(62, 11_000)]), jabon_and_talco([]).products[1]],
}

test "a cost that isn't taken has one reason, though both might apply" {
  (march_cost, april_cost, cost, reason) = each(
    (none, 50, 6000, "it's dated after today"),
    (some(50), 55, 6000, "it has a newer list price than the file"),
    (some(70), 65, 7000, "it's dated after today"),
  )
  var rows: List<Text> = [jabon_row(april_cost, 100, "2027-04-01")]
  if march_cost is some(started) { rows.insert(0, jabon_row(started, 100, "2027-03-01")) }
  tab = open_plan(rising_in_may)
  import_rows(tab, rows)
  expect stored_plan(tab).products[0].cost == cost
  expect tab.is_visible(
    "Added or changed 1 product. Didn't take 1 product's lower cost, as {reason}."
  )
}

test "the notice counts the products that have each reason" {
  tab = open_plan(rising_in_may)
  import_rows(tab, [jabon_row(50, 100, "2027-03-01"), "Talco,Talco,baby,30,100,2027-04-01"])
  expect stored_plan(tab).products.map(it => it.cost) == [6000, 4000]
  expect tab.is_visible(
    "Added or changed 2 products. Didn't take 2 products' lower costs, as 1 is dated after today, and 1 has a newer list price than the file."
  )
}

test "a file that has only its header is refused" {
  tab = open_plan(rising_in_may)
  import_rows(tab, [])
  expect tab.is_visible("Nothing was imported. There are no products in that file.")
  expect stored_plan(tab) == rising_in_may
}

test held_text {
  [:not_yet, :not_yet]            => "Didn't take 2 products' lower costs, as they're dated after today."
  [:outdated, :outdated]          => "Didn't take 2 products' lower costs, as they have newer list prices than the file."
  [:not_yet, :outdated, :not_yet] => "Didn't take 3 products' lower costs, as 2 are dated after today, and 1 has a newer list price than the file."
}
