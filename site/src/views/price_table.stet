// Every product's prices in one piece of the calendar.
import fields
import extra/data_table { column }
import ../forms/entry { Pesos }
import ../rules/money { pesos }
import ../rules/prices { Price, prices }
import ../rules/product { Product }
import ../rules/savings { savings }
import ../state/shown
import ../state/viewing
import ./placed { Placed }
import ./words { regions_text, span_text }

data PriceRow {
  id: Text,
  product: Text,
  regions: Text,
  offers: Text,
  units: Int,
  total: Pesos,
  cost: Pesos,
  margin: Pesos,
}

pub PriceRow is fields.Fields

fn row_for(product: Product, price: Price, day: Int) -> PriceRow {
  sale = price.sale
  used = savings(product.price_on(day).amount, sale).map(saving => saving.offer.name)
  PriceRow {
    id: "{product.sku} {price.regions[0].name} {sale.quantity}",
    product: product.name,
    regions: regions_text(price.regions),
    offers: if used.is_empty() { "List price" } else { used.join(" + ") },
    units: sale.quantity,
    total: Pesos.units(sale.total),
    cost: Pesos.units(sale.cost),
    margin: Pesos.units(sale.margin()),
  }
}

// A lane of the calendar, with a button for each piece.
pub view PiecePicker() {
  <div class="lane pieces">
    <div class="lane-label">
      <strong>"Lowest price in each piece"</strong>
      <small>"Pick a piece for its full list"</small>
    </div>
    <div class="track">
      for piece in shown.pieces key piece.first {
        label = "Prices for {span_text(piece)}"
        <Placed span={piece} class="piece" class.losing={shown.is_losing(piece)}>
          <button
            class="plain"
            aria-label={label}
            data-tip={label}
            aria-pressed={piece == shown.piece}
            on.click={
              viewing.pick_day(piece.first)
              Window.scroll_into_view("piece-title")
            }
          >
            "{piece.size()}d"
          </button>
        </Placed>
      }
    </div>
  </div>
}

pub view PriceTable() {
  live day = shown.piece.first
  live rows = shown.plan.products.flat_map(product => {
    prices(shown.plan, product, viewing.regions, @day).map(price => row_for(product, price, @day))
  })

  live columns = [
    column("product", "Product"),
    column("regions", "Regions", cell_class: "wrap"),
    column("offers", "Offers used", cell_class: "wrap"),
    column("units", "Units"),
    column("total", "Shopper pays"),
    column("cost", "Our cost"),
    column("margin", "Margin"),
  ]
  live table = data_table.table(@rows, row => row.id, @columns)

  <section class="panel table-panel">
    <div class="toolbar">
      <h2 id="piece-title">"Every price, {span_text(shown.piece)}"</h2>
      <data_table.Search table={@table}/>
    </div>
    <data_table.Table table={@table} label="Prices" empty="There are no products yet.">
      view cell(row, field) {
        match field {
          "total" => "{pesos(row.total.units)}"
          "cost" => "{pesos(row.cost.units)}"
          "margin" => <span class.loss={row.margin < 0}>{pesos(row.margin.units)}</span>
          else => "{@table.cell_text(row, field)}"
        }
      }
    </data_table.Table>
    <data_table.Footer table={@table} class="table-foot"/>
  </section>
}
