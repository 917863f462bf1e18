// Reads products from a spreadsheet's CSV, with the same checks as the product form.
import csv
import time { Date }
import ../rules/days { Day }
import ../rules/imported_cost { Held, Quote, imported_cost }
import ../rules/plan { Plan }
import ../rules/product { Category, Product }
import ./entry { Mistake, Pesos, read_amount, read_day }
import ./product_form { ProductForm, usual_spelling }

pub const example_catalog =
  "sku,name,category,cost,price,since\nB200,Talco,baby,20.00,35.50,2026-06-01"

data Row { sku: Text, name: Text, category: Category, cost: Pesos, price: Pesos, since: Date }
Row is csv.Csv

// `costs_held` has one reason for each product whose lower cost wasn't taken.
pub data Imported { plan: Plan, costs_held: List<Held> }

// A SKU that's already there keeps its earlier list prices. One bad row refuses the whole file.
pub fn import_catalog(plan: Plan, text: Str, today: Day) -> Imported {
  put_products(plan, read_rows(text, plan), today)
}

// Offers refer to a product by its SKU, so a row for a known one takes the plan's spelling.
fn read_rows(text: Str, plan: Plan) -> List<Row> {
  rows = csv.decode<Row>(text, csv.guess_separator(text)) catch error {
    fail Mistake { message: "{error}" }
  }

  if rows.is_empty() {
    fail Mistake { message: "There are no products in that file." }
  }

  known = Map.of(plan.products, product => (usual_spelling(product.sku), product.sku))
  rows.map(row => {
    usual = usual_spelling(row.sku)
    Row { ..row, sku: plan.product(usual)?.sku else known.get(usual) else usual }
  })
}

fn put_products(plan: Plan, rows: [Row], today: Day) -> Imported {
  // An old file never lowers a cost.
  claim if succeeds {
    every product in result.plan.products {
      plan.products.has(product) or keeps_newer_cost(product, plan, rows)
    }
  }

  var by_sku = Map<Text, List<Row>>()
  for row in rows {
    invariant every sku, own in by_sku { own.all(it => it.sku == sku and rows.has(it)) }

    by_sku.get_or_insert(row.sku, []).push(row)
  }

  var after = copy plan, costs_held = List<Held>()
  for sku, own in by_sku {
    invariant after.products.all(it => plan.products.has(it) or keeps_newer_cost(it, plan, rows))

    saved = plan.product(sku)
    product = read_product(saved, own)
    cost = imported_cost(saved, own.map(row => row.quote()), today)
    after.put_product(Product { ..product, sku, cost: cost.amount })
    if cost.held is some(reason) { costs_held.push(reason) }
  }

  Imported { plan: after, costs_held }
}

// If the saved product has a list price that starts after all of its rows, it costs no less.
spec fn keeps_newer_cost(imported: Product, plan: Plan, rows: [Row]) -> Bool {
  saved = plan.product(imported.sku) else return true
  is_newer = any price in saved.prices {
    every row in rows { row.sku != saved.sku or row.since.day_number() < price.from }
  }

  not is_newer or imported.cost >= saved.cost
}

// Each of a product's rows gives a list price, and the newest also gives its name and category.
// They go through the product's form one at a time, so that a mistake can name its row.
fn read_product(saved: Product?, rows: [Row]) -> Product {
  var latest = copy saved
  for row in rows.sorted_by(it => it.since) {
    if rows.any(other => other.since == row.since and other != row) {
      fail Mistake { message: "{row.sku} has two different rows for {row.since}." }
    }

    latest = row.entered_over(latest).read([]) catch mistake {
      fail Mistake { message: "{row.sku} {row.name}: {mistake.message}" }
    }
  }

  latest else panic("it has a row")
}

fn Row.entered_over(self, known: Product?) -> ProductForm {
  var form = if known is some(product) {
    ProductForm.of(product)
  } else {
    ProductForm { sku: @sku }
  }

  form.name = @name
  form.category = @category
  form.cost = @cost
  form.prices.retain(entry => entry.from != @since)
  form.add_price(from: @since, amount: @price)
  form
}

fn Row.quote(self) -> Quote {
  claim if succeeds {
    result.since == @since.day_number() and result.cost == @cost.units
  }

  Quote { since: read_day(@since, "the day"), cost: read_amount(@cost, "the cost") }
}
