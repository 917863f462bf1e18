// Reads products from a spreadsheet's CSV, with the same checks as the product form.
import csv
import time { Date }
import ../rules/days { Day }
import ../rules/plan { Plan }
import ../rules/product { Category, Product }
import ./entry { Mistake, Pesos }
import ./product_form { ProductForm, usual_spelling }

pub const example_catalog =
  "sku,name,category,cost,price,since\nB200,Talco,baby,20.00,35.50,2026-06-01"

data Row { sku: Text, name: Text, category: Category, cost: Pesos, price: Pesos, since: Date }
Row is csv.Csv

// Why a product's lower cost wasn't taken: its row is dated after today, or the plan has a list
// price that's newer than all of its rows.
pub type Held = not_yet | outdated

// `costs_held` has one reason for each such product.
pub data Imported { plan: Plan, costs_held: List<Held> }

// A SKU that's already there keeps its earlier list prices. One bad row refuses the whole file.
pub fn with_catalog(plan: Plan, text: Str, today: Day) -> Imported {
  rows = csv.decode<Row>(text, csv.guess_separator(text)) catch error {
    fail Mistake { message: "{error}" }
  }

  if rows.is_empty() {
    fail Mistake { message: "There are no products in that file." }
  }

  known = Map.of(plan.products, product => (usual_spelling(product.sku), product.sku))
  respelled = rows.map(row => {
    usual = usual_spelling(row.sku)
    Row { ..row, sku: plan.product(usual)?.sku else known.get(usual) else usual }
  })

  with_rows(plan, respelled, today)
}

// The product has a list price that starts after all of its rows.
spec fn is_newer(product: Product, rows: [Row]) -> Bool {
  any price in product.prices {
    every row in rows {
      row.sku != product.sku or row.since.day_number() < price.from
    }
  }
}

spec fn hides_no_loss(imported: Product, plan: Plan, rows: [Row]) -> Bool {
  if plan.product(imported.sku) is some(saved) and is_newer(saved, rows) {
    imported.cost >= saved.cost
  }
}

fn with_rows(plan: Plan, rows: [Row], today: Day) -> Imported {
  // An old file never lowers a cost.
  claim if succeeds {
    every product in result.plan.products {
      plan.products.has(product) or hides_no_loss(product, plan, rows)
    }
  }

  var by_sku = Map<Text, List<Row>>()
  for row in rows {
    invariant every sku, own in by_sku { own.all(it => it.sku == sku and rows.has(it)) }

    by_sku.get_or_insert(row.sku, []).push(row)
  }

  var after = copy plan, costs_held = List<Held>()
  for sku, own in by_sku {
    invariant after.products.all(it => plan.products.has(it) or hides_no_loss(it, plan, rows))

    (product, held) = with_own_rows(plan.product(sku), own, today)
    after.put_product(product)
    if held is some(reason) { costs_held.push(reason) }
  }

  Imported { plan: after, costs_held }
}

// Each row gives a list price, and the newest also gives the name and the category.
fn with_own_rows(known: Product?, own: [Row], today: Day) -> (Product, Held?) {
  claim if succeeds {
    known?.sku == result.0.sku or own.any(row => row.sku == result.0.sku)
  }

  var latest = copy known, held: Held? = none
  for row in own.sorted_by(it => it.since) {
    invariant latest?.sku == known?.sku or own.any(it => latest?.sku == it.sku)

    if own.any(other => other.since == row.since and other != row) {
      fail Mistake { message: "{row.sku} has two different rows for {row.since}." }
    }

    next = with_row(latest, row, today)
    if next.cost > row.cost.units { held = :not_yet }
    latest = next
  }

  product = latest else panic("it has a row")
  if known is some(saved)
      and product.cost < saved.cost
      and saved.prices.any(price => own.all(row => row.since.day_number() < price.from)) {
    return (Product { ..product, cost: saved.cost }, :outdated)
  }

  (product, held)
}

fn with_row(known: Product?, row: Row, today: Day) -> Product {
  // A row dated after today never hides a loss by lowering a cost. Any other row gives its cost.
  claim if succeeds {
    if row.since.day_number() > today and known is some(before) {
      result.cost == max(before.cost, row.cost.units)
    } else {
      result.cost == row.cost.units
    }
  }

  var form = if known is some(product) {
    ProductForm.of(product)
  } else {
    ProductForm { sku: row.sku }
  }

  form.name = row.name
  form.category = row.category
  form.cost = row.cost
  form.prices.retain(entry => entry.from != row.since)
  form.add_price(from: row.since, amount: row.price)
  product = form.read([]) catch mistake {
    fail Mistake { message: "{row.sku} {row.name}: {mistake.message}" }
  }

  cost = if row.since.day_number() > today and known is some(before) {
    max(before.cost, product.cost)
  } else {
    product.cost
  }

  // Offers refer to a product by its SKU, so a known one keeps its spelling.
  Product { ..product, sku: row.sku, cost }
}
