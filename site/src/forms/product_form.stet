// A product as it's being filled in.
import time { Date }
import unicode
import ../rules/days { Day, date_of }
import ../rules/product { Category, ListPrice, Product, is_history }
import ./entry { Mistake, Pesos, read_amount, read_day }

pub data PriceEntry { key id: Int, from: Date?, amount: Pesos? }

pub data ProductForm {
  sku: Text = "",
  name: Text = "",
  category: Category = :baby,
  cost: Pesos? = none,
  prices: List<PriceEntry> = [],
}

pub fn ProductForm.new(opened: Product?, today: Day) -> ProductForm {
  if opened is some(product) { return ProductForm.of(product) }
  ProductForm { prices: [PriceEntry { id: 1, from: date_of(today), amount: none }] }
}

pub fn ProductForm.of(product: Product) -> ProductForm {
  cost = Pesos.units(product.cost)
  var form = ProductForm { sku: product.sku, name: product.name, category: product.category, cost }
  for price in product.prices {
    form.add_price(from: date_of(price.from), amount: Pesos.units(price.amount))
  }

  form
}

pub fn ProductForm.add_price(edit self, from: Date? = none, amount: Pesos? = none) {
  @prices.push(PriceEntry { id: (@prices.last()?.id else 0) + 1, from, amount })
}

// SKUs that come out the same name one product. A plan that was saved may spell one another way.
pub fn usual_spelling(sku: Str) -> Text { unicode.nfc(unicode.upper(unicode.trim(sku))) }

// `taken` has the SKUs that it can't have.
pub fn ProductForm.read(self, taken: [Text]) -> Product {
  // Every price that's entered is kept, with its own day, and no other is made up.
  claim if succeeds {
    result.prices.size == @prices.size and every entry in @prices {
      result.prices.any(
        it => entry.from?.day_number() == Int(it.from) and entry.amount?.units == Int(it.amount)
      )
    }
  }

  sku = usual_spelling(@sku)
  if @name.is_blank() { fail Mistake { message: "Give the product a name." } }
  if sku.is_empty() { fail Mistake { message: "Give the product a SKU." } }
  if taken.any(other => usual_spelling(other) == sku) {
    fail Mistake { message: "Another product has the SKU {sku}." }
  }

  cost = read_amount(@cost, "the cost")
  Product { sku, name: @name.trim(), category: @category, cost, prices: @read_prices() }
}

fn ProductForm.read_prices(self) -> List<ListPrice> {
  var prices = @prices.map(entry => ListPrice {
    from: read_day(entry.from, "the day that each price starts"),
    amount: read_amount(entry.amount, "each list price"),
  })

  prices.sort_by(price => price.from)
  if not is_history(prices) {
    fail Mistake { message: "Two prices can't start on the same day." }
  }

  prices
}
