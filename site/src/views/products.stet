// The catalog.
import fields
import extra/data_table { column }
import ../forms/entry { Pesos }
import ../rules/days { Day }
import ../rules/money { pesos }
import ../rules/product { Product }
import ../state/saved
import ../state/viewing
import ./catalog_import { CatalogImport }
import ./product_editor { ProductEditor }
import ./words { dated_day }

data ProductRow { name: Text, sku: Text, category: Text, cost: Pesos, price: Pesos, next: Text }
pub ProductRow is fields.Fields

fn row_for(product: Product, today: Day) -> ProductRow {
  amount = product.price_on(today).amount
  next = product.prices.first_where(price => price.from > today and price.amount != amount)
  ProductRow {
    name: product.name,
    sku: product.sku,
    category: product.category.label,
    cost: Pesos.units(product.cost),
    price: Pesos.units(amount),
    next: next.map(price => "{pesos(price.amount)} from {dated_day(price.from, today)}") else "",
  }
}

pub view ProductsScreen() {
  var is_adding = false
  var is_importing = false
  var opened: Product? = none
  live rows = saved.plan.products.map(product => row_for(product, viewing.today))
  live columns = [
    column("name", "Product"),
    column("sku", "SKU"),
    column("category", "Category"),
    column("cost", "Our cost"),
    column("price", "List price today"),
    column("next", "Next change", sortable: false),
  ]
  live table = data_table.table(@rows, row => row.sku, @columns)

  <section class="panel table-panel narrow-screen">
    <div class="toolbar">
      <h2>{@rows.size.with_noun("product", "products")}</h2>
      <data_table.Search table={@table}/>
      <button class="ghost" on.click={@is_importing = true}>"Import…"</button>
      <button on.click={@is_adding = true}>"Add a product"</button>
    </div>
    <data_table.Table
      table={@table}
      label="Catalog"
      empty="Add a product, and then you can draw offers on it."
    >
      view cell(row, field) {
        match field {
          "name" => <button class="link" on.click={@opened = saved.plan.product(row.sku)}>
            {row.name}
          </button>
          "cost" => "{pesos(row.cost.units)}"
          "price" => "{pesos(row.price.units)}"
          else => "{@table.cell_text(row, field)}"
        }
      }
    </data_table.Table>
    <data_table.Footer table={@table} class="table-foot"/>
  </section>
  if @is_importing { <CatalogImport on.close={@is_importing = false}/> }
  if @is_adding {
    <ProductEditor key="new" opened={none} on.close={@is_adding = false}/>
  }
  if @opened is some(product) {
    <ProductEditor key={product.sku} opened={product} on.close={@opened = none}/>
  }
}
