// A slow model of prices, written from the rules, that shares no code with the till.
import ./deal { Deal, Quantity }
import ./fixtures { march, runs_in_model }
import ./offer { Offer, Region }
import ./plan { Plan }
import ./product { Product }

pub data ModelBasket { quantity: Quantity, total: Int }

// The cheapest totals for 1 to 9 units. It knows only the list prices that random_plans gives.
pub fn model_baskets(plan: Plan, item: Product, region: Region, day: Int) -> List<ModelBasket> {
  list_price = if item.sku == "Jabón" and day >= march(4) { 9190 } else { 10_000 }
  running = plan.offers.filter(it => runs_in_model(it, item.sku, region, day))
  List.filled_by(9, i => ModelBasket {
    quantity: i + 1,
    total: model_cheapest(list_price, running, i + 1),
  })
}

fn model_allows(offers: [Offer]) -> Bool {
  offers.count(it => it.deal is :free_units(_) | :bundle(_)) <= 1
    and offers.all(
      a => offers.all(
        b => a.id == b.id or (a.stacks_with.has(b.deal.kind()) and not a.never_with.has(b.id))
      )
    )
}

fn model_total(list_price: Int, deals: [Deal], quantity: Int) -> Int {
  var unit = list_price, percents = List<Int>(), off = 0
  for deal in deals {
    if deal is :special_price(price) { unit = min(unit, price) }
    if deal is :percent_off(percent) { percents.push(percent) }
    if deal is :pesos_off(amount) { off += amount }
  }

  for percent in percents.sorted().reversed() { unit -= (unit * percent + 50) / 100 }
  unit = max(unit - off, 0)

  var total = 0
  for scanned in 1..=quantity {
    total += unit
    for deal in deals {
      if deal is :free_units(group) and scanned % group.size == 0 {
        total -= (group.size - group.paid) * unit
      }

      if deal is :bundle(group) and scanned % group.size == 0 {
        total -= max(group.size * unit - group.price, 0)
      }
    }
  }

  total
}

fn model_cheapest(list_price: Int, running: [Offer], quantity: Int) -> Int {
  var subsets: List<List<Offer>> = [[]]
  for next in running { subsets.append(subsets.map(subset => subset + [next])) }
  totals = subsets
    .filter(it => model_allows(it))
    .map(it => model_total(list_price, it.map(used => used.deal), quantity))
  totals.min() else panic("using no offer is allowed")
}
