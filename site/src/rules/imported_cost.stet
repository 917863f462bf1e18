// Which cost a product gets from a CSV file. A plan's costs have no dates, so taking a lower one
// too soon, or from an old file, could hide a loss.
import ./days { Day }
import ./money { Centavos }
import ./product { Product }

// The cost on one of a product's rows.
pub data Quote { since: Day, cost: Centavos }

// Why a lower cost wasn't taken: its row is dated after today, or the product has a list price
// that's newer than all of its rows.
pub type Held = not_yet | outdated

pub data ImportedCost { amount: Centavos, held: Held? }

// The cost in force is that of the newest row that has started, or else the saved one. Rows that
// are still to come can only raise it, and an old file can't take it below the saved one.
pub fn imported_cost(saved: Product?, quotes: [Quote], today: Day) -> ImportedCost {
  // A row dated after today may raise a cost, but never lowers it.
  claim every quote in quotes { quote.since <= today or result.amount >= quote.cost }
  claim if quotes.all(it => it.since > today) { result.amount >= (saved?.cost else 0) }
  claim if quotes.any(it => it.since <= today) {
    quotes.any(it => is_in_force(it, quotes, today) and result.amount >= it.cost)
  }

  // Nor does an old file.
  spec is_old =
    saved is some(product) and product.prices.any(price => quotes.all(it => it.since < price.from))
  claim if is_old { result.amount >= (saved?.cost else 0) }

  // It's no higher than those call for.
  claim quotes.any(
    it => it.cost == result.amount and (it.since > today or is_in_force(it, quotes, today))
  ) or (result.amount == (saved?.cost else 0) and (is_old or quotes.all(it => it.since > today)))

  started = quotes.filter(it => it.since <= today).max_by(it => it.since)
  in_force = started?.cost else saved?.cost else 0
  to_come = quotes.filter(it => it.since > today)
  highest = max(in_force, to_come.map(it => it.cost).max() else 0)
  if saved is some(product) and highest < product.cost and has_newer_price(product, quotes) {
    return ImportedCost { amount: product.cost, held: :outdated }
  }

  would_fall = to_come.any(
    quote => quote.cost < in_force
      or to_come.any(it => it.since < quote.since and it.cost > quote.cost)
  )
  ImportedCost { amount: highest, held: if would_fall { :not_yet } else { none } }
}

fn has_newer_price(product: Product, quotes: [Quote]) -> Bool {
  product.prices.any(price => quotes.all(it => it.since < price.from))
}

// It has started, and no newer one has.
spec fn is_in_force(quote: Quote, quotes: [Quote], today: Day) -> Bool {
  quote.since <= today and quotes.all(it => it.since <= quote.since or it.since > today)
}
