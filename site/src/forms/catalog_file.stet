// Reads products from a spreadsheet's CSV, with the same checks as the product form.
import csv
import time { Date }
import ../rules/days { Day }
import ../rules/plan { Plan }
import ../rules/product { Category, Product }
import ./entry { Mistake, Pesos }
import ./product_form { ProductForm, usual_spelling }

pub const example_catalog =
  "sku,name,category,cost,price,since\nB200,Talco,baby,20.00,35.50,2026-06-01"

data Row { sku: Text, name: Text, category: Category, cost: Pesos, price: Pesos, since: Date }
Row is csv.Csv

// `costs_held` counts the products that had a lower cost in a row dated after today.
pub data Imported { plan: Plan, costs_held: Int }

// A SKU that's already there keeps its earlier list prices. One bad row refuses the whole file.
pub fn with_catalog(plan: Plan, text: Str, today: Day) -> Imported {
  rows = csv.decode<Row>(text, csv.guess_separator(text)) catch error {
    fail Mistake { message: "{error}" }
  }

  if rows.is_empty() {
    fail Mistake { message: "There are no products in that file." }
  }

  known = Map.of(plan.products, product => (usual_spelling(product.sku), product.sku))
  respelled = rows.map(row => {
    usual = usual_spelling(row.sku)
    Row { ..row, sku: plan.product(usual)?.sku else known.get(usual) else usual }
  })

  with_rows(plan, respelled, today)
}

// The product has a list price that starts after all of its rows.
spec fn is_newer(product: Product, rows: [Row]) -> Bool {
  any price in product.prices {
    every row in rows {
      row.sku != product.sku or row.since.day_number() < price.from
    }
  }
}

spec fn hides_no_loss(imported: Product, plan: Plan, rows: [Row]) -> Bool {
  if plan.product(imported.sku) is some(saved) and is_newer(saved, rows) {
    imported.cost >= saved.cost
  }
}

fn with_rows(plan: Plan, rows: [Row], today: Day) -> Imported {
  // An old file never lowers a cost.
  claim if succeeds {
    every product in result.plan.products {
      plan.products.has(product) or hides_no_loss(product, plan, rows)
    }
  }

  var by_sku = Map<Text, List<Row>>()
  for row in rows { by_sku.get_or_insert(row.sku, []).push(row) }

  // Each row gives a list price, and the newest also gives the name and the category.
  var after = copy plan, held = Set<Text>()
  for sku, own in by_sku {
    for row in own.sorted_by(it => it.since) {
      if own.any(other => other.since == row.since and other != row) {
        fail Mistake { message: "{sku} has two different rows for {row.since}." }
      }

      product = with_row(after.product(sku), row, today)
      if product.cost > row.cost.units { held.add(sku) }
      after.put_product(product)
    }
  }

  Imported { plan: after, costs_held: held.size }
}

fn with_row(known: Product?, row: Row, today: Day) -> Product {
  // A row dated after today never hides a loss by lowering a cost. Any other cost is taken.
  claim if succeeds {
    if row.since.day_number() > today and known is some(before) {
      result.cost == max(before.cost, row.cost.units)
    } else {
      result.cost == row.cost.units
    }
  }

  var form = if known is some(product) {
    ProductForm.of(product)
  } else {
    ProductForm { sku: row.sku }
  }

  form.name = row.name
  form.category = row.category
  form.cost = row.cost
  form.prices.retain(entry => entry.from != row.since)
  form.add_price(from: row.since, amount: row.price)
  product = form.read([]) catch mistake {
    fail Mistake { message: "{row.sku} {row.name}: {mistake.message}" }
  }

  cost = if row.since.day_number() > today and known is some(before) {
    max(before.cost, product.cost)
  } else {
    product.cost
  }

  // Offers refer to a product by its SKU, so a known one keeps its spelling.
  Product { ..product, sku: row.sku, cost }
}
