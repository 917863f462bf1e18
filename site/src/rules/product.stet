// A product, and its list price on each day.
import json { Json }
import ./days { Day }
import ./money { Centavos }

pub table Category | label: Str {
  baby             | "Baby"
  toiletries       | "Toiletries"
}

pub data ListPrice { from: Day, amount: Centavos }

pub data Product {
  key sku: Text,
  name: Text,
  category: Category,
  cost: Centavos,
  prices: List<ListPrice>,
} where is_history(prices)

pub Product is Json

// A history has at least one price, and each starts later than the one before.
pub fn is_history(prices: [ListPrice]) -> Bool {
  claim result
    == (prices.size > 0 and every i in 1..prices.size { prices[i - 1].from < prices[i].from })

  for i in 1..prices.size {
    if prices[i - 1].from >= prices[i].from { return false }
  }

  not prices.is_empty()
}

// Before its history begins, a product is taken to have had its first price.
pub fn Product.price_on(self, day: Int) -> ListPrice {
  claim @prices.has(result)
  claim if day < @prices[0].from { result == @prices[0] } else { result.from <= day }

  // No other price has started since.
  claim every price in @prices { not (result.from < price.from <= day) }

  @prices.last_where(price => price.from <= day) else @prices[0]
}

// When this day's list price last changed. Listing the same amount again isn't a change.
pub fn Product.listed_since(self, day: Int) -> Day {
  spec amount = @price_on(day).amount
  claim @prices[0].from <= result <= max(day, @prices[0].from)
  claim every between in result..=day { @price_on(between).amount == amount }
  claim result == @prices[0].from or @price_on(result - 1).amount != amount

  var price = @price_on(day)
  loop {
    invariant @prices[0].from <= price.from <= max(day, @prices[0].from) and price.amount == amount

    before = @price_on(price.from - 1)
    if before.from >= price.from or before.amount != price.amount { return price.from }
    price = before
  }
}
