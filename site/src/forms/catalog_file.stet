// Reads products from a spreadsheet's CSV, with the same checks as the product form.
import csv
import time { Date }
import ../rules/plan { Plan }
import ../rules/product { Category }
import ./entry { Mistake, Pesos }
import ./product_form { ProductForm }

pub const example_catalog =
  "sku,name,category,cost,price,since\nB200,Talco,baby,20.00,35.50,2026-06-01"

data Row { sku: Text, name: Text, category: Category, cost: Pesos, price: Pesos, since: Date }
Row is csv.Csv

// A SKU that's already there keeps its earlier list prices. One bad row refuses the whole file.
pub fn with_catalog(take plan: Plan, text: Str) -> Plan {
  rows = csv.decode<Row>(text, csv.guess_separator(text)) catch error {
    fail Mistake { message: "{error}" }
  }

  if rows.is_empty() {
    fail Mistake { message: "There are no products in that file." }
  }

  for row in rows {
    product = form_for(plan, row).read([]) catch mistake {
      fail Mistake { message: "{row.sku} {row.name}: {mistake.message}" }
    }

    plan.put_product(product)
  }

  plan
}

fn form_for(plan: Plan, row: Row) -> ProductForm {
  known = plan.product(row.sku.trim().upper_ascii())
  var form = ProductForm { sku: row.sku, name: row.name, category: row.category, cost: row.cost }
  if known is some(product) { form.prices = ProductForm.of(product).prices }
  form.prices.retain(entry => entry.from != row.since)
  form.add_price(from: row.since, amount: row.price)
  form
}
