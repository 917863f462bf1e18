// Reads products from a spreadsheet's CSV, with the same checks as the product form.
import csv
import time { Date }
import ../rules/plan { Plan }
import ../rules/product { Category }
import ./entry { Mistake, Pesos }
import ./product_form { ProductForm }

pub const example_catalog =
  "sku,name,category,cost,price,since\nB200,Talco,baby,20.00,35.50,2026-06-01"

data Row { sku: Text, name: Text, category: Category, cost: Pesos, price: Pesos, since: Date }
Row is csv.Csv

// A SKU that's already there keeps its earlier list prices. One bad row refuses the whole file.
pub fn with_catalog(take plan: Plan, text: Str) -> Plan {
  rows = csv.decode<Row>(text, csv.guess_separator(text)) catch error {
    fail Mistake { message: "{error}" }
  }

  if rows.is_empty() {
    fail Mistake { message: "There are no products in that file." }
  }

  for row in rows {
    var form = form_for(plan, row.sku.trim().upper_ascii())
    fill_in(edit form, row)
    product = form.read([]) catch mistake {
      fail Mistake { message: "{row.sku} {row.name}: {mistake.message}" }
    }

    plan.put_product(product)
  }

  plan
}

fn form_for(plan: Plan, sku: Str) -> ProductForm {
  if plan.product(sku) is some(known) { ProductForm.of(known) } else { ProductForm { sku } }
}

fn fill_in(edit form: ProductForm, row: Row) {
  form.name = row.name
  form.category = row.category
  form.cost = row.cost
  form.prices.retain(entry => entry.from != row.since)
  form.add_price(from: row.since, amount: row.price)
}
