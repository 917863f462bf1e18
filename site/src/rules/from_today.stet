// The two changes that can be made from today on, in place of correcting the past.
import ./days { Day, Span }
import ./offer { Offer }
import ./plan { Plan }
import ./product { ListPrice, Product }
import ./record { keeps_record, rewrites }

pub type FromToday = new_price(edited: Product) | end_offer(id: Text)

// Returns none if it doesn't suit the plan, or if the rest of the form would change the record.
pub fn FromToday.applied(self, plan: Plan, today: Day) -> Plan? {
  claim if result is some(after) { keeps_record(plan, after, today) }

  var after = copy plan
  match self {
    :new_price(edited) =>
      after.put_product(try repriced_today(try plan.product(edited.sku), edited, today))
    :end_offer(id) => after.put_offer(try ended_yesterday(try plan.offer(id), today))
  }

  if rewrites(plan, after, today).is_empty() { after } else { none }
}

fn ended_yesterday(offer: Offer, today: Day) -> Offer? {
  claim (result is not none) == (offer.span.has(today - 1) and offer.span.has(today))
  claim if result is some(ended) {
    ended == Offer { ..offer, span: ended.span }
      and every day: Day { ended.span.has(day) == (offer.span.has(day) and day < today) }
  }

  if not (offer.span.first < today <= offer.span.last) { return none }
  Offer { ..offer, span: Span { first: offer.span.first, last: today - 1 } }
}

// Returns none unless a new amount was typed over the price in force. Its date may have been moved
// to today too, but any other date is meant as a correction.
fn repriced_today(saved: Product, edited: Product, today: Day) -> Product? {
  // From today on, it has just the prices that were entered.
  claim if result is some(product) {
    product == Product { ..edited, prices: product.prices } and every day: Day {
      day < today or product.price_on(day).amount == edited.price_on(day).amount
    }
  }

  (in_force, typed) = (saved.price_on(today), edited.price_on(today))
  if in_force.from >= today or typed.amount == in_force.amount { return none }
  if typed.from != in_force.from and typed.from != today { return none }
  earlier = edited.prices.filter(it => it.from < typed.from)
  if earlier.any(it => it.from >= in_force.from) { return none }
  later = edited.prices.filter(it => it.from > today)
  Product {
    ..edited,
    prices: earlier + [in_force, ListPrice { from: today, amount: typed.amount }] + later,
  }
}
