// Finds the sales below cost on a shelf, and the offers that cause them.
import ./deal { Deal, Quantity }
import ./money { Centavos }
import ./offer { Offer }
import ./shelf { Sale, Shelf }
import ./till { Line, cheaper_stays_cheaper, chosen_are_offered, total_after }

part proofs/losses

// One unit, and one full group of each multibuy. If any basket loses money, one of these does.
pub fn telling_sales(shelf: Shelf) -> List<Sale> {
  claim are_telling(shelf, result) and result[0].quantity == 1

  var sales: List<Sale> = [shelf.sell(1)]
  for offer in shelf.offers {
    size = offer.deal.size()
    if not sales.any(sale => sale.quantity == size) { sales.push(shelf.sell(size)) }
  }

  sales
}

pub spec fn are_telling(shelf: Shelf, sales: [Sale]) -> Bool {
  sales.all(sale => shelf.is_fair(sale))
    and sales.any(sale => sale.quantity == 1)
    and shelf.offers.all(offer => sales.any(sale => sale.quantity == offer.deal.size()))
}

pub fn sales_below_cost(shelf: Shelf) -> List<Sale> {
  // There are no false alarms.
  claim every sale in result {
    shelf.is_fair(sale) and sale.total < shelf.cost * sale.quantity
  }

  // If nothing is found, then no basket of any size loses money.
  claim if result.is_empty() { never_loses(shelf) }

  sales = telling_sales(shelf)
  proof telling_sales_are_enough(shelf, sales)
  sales.filter(sale => sale.is_below_cost())
}

pub spec fn never_loses(shelf: Shelf) -> Bool {
  every sale: Sale {
    if shelf.is_fair(sale) { sale.total >= shelf.cost * sale.quantity }
  }
}

// The offers were used in the sale, lose money by themselves, and wouldn't without any one of them.
pub spec fn are_to_blame(offers: [Offer], list_price: Centavos, sale: Sale) -> Bool {
  opaque

  line = Line(list_price, sale.quantity)
  offers.all(offer => sale.offers.has(offer))
    and total_after(line, offers) < sale.cost
    and every i in 0..offers.size { total_after(line, offers.without(i)) >= sale.cost }
}

// The offers that a loss needs.
pub fn culprits(shelf: Shelf, sale: Sale) -> List<Offer> {
  claim every offer in result { sale.offers.has(offer) }
  claim if shelf.is_fair(sale) and sale.total < sale.cost {
    are_to_blame(result, shelf.list_price, sale)
  }

  claim if sale.offers.all_distinct(it => it.id) { result.all_distinct(it => it.id) }
  claim every i in 0..result.size { total_without(shelf, sale.quantity, result, i) >= sale.cost }

  var needed = copy sale.offers
  loop {
    // The offer that matters least is let off first.
    totals = List.filled_by(needed.size, i => total_without(shelf, sale.quantity, needed, i))
    lowest = totals.min() else return needed
    if lowest >= sale.cost { return needed }
    _ = needed.remove(totals.find(lowest) else panic("the lowest total is in the list"))
  }
}

fn total_without(shelf: Shelf, quantity: Quantity, offers: [Offer], skipped: Size) -> Int {
  require skipped < offers.size
  claim result == total_after(Line(shelf.list_price, quantity), offers.without(skipped))

  var others: List<Offer> = copy offers
  _ = others.remove(skipped)
  shelf.total_with(others, quantity)
}
