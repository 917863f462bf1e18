// The changes that can be made from today on, in place of correcting the past.
import ./days { Day, Span, last_day }
import ./exception { Exception }
import ./offer { Offer, Region }
import ./plan { Plan }
import ./product { ListPrice, Product }
import ./record { keeps_record, rewrites }
import ./strays { without_strays }

pub type FromToday = new_price(edited: Product) | end_offer(id: Text) | change_offer(edited: Offer)

// Returns none if it doesn't suit the plan, or if the rest of the form would change the record.
pub fn FromToday.applied(self, plan: Plan, today: Day) -> Plan? {
  claim if result is some(after) { keeps_record(plan, after, today) }

  // An offer that's changed names no product that has gone since its form was read.
  claim if result is some(after) and self is :change_offer(_) {
    after.offers.all(it => plan.offers.has(it) or plan.has_products_of(it))
  }

  var after = copy plan
  match self {
    :new_price(edited) =>
      after.put_product(try repriced_today(try plan.product(edited.sku), edited, today))
    :end_offer(id) => after.put_offer(try ended_yesterday(try plan.offer(id), today))
    :change_offer(edited) => {
      changed = try changed_today(try plan.offer(edited.id), edited, today)
      after.put_offer(try without_strays(changed, plan))
    }
  }

  if rewrites(plan, after, today).is_empty() { after } else { none }
}

fn ended_yesterday(offer: Offer, today: Day) -> Offer? {
  claim (result is not none) == (offer.span.has(today - 1) and offer.span.has(today))
  claim if result is some(ended) {
    ended == Offer { ..offer, span: ended.span }
      and every day: Day { ended.span.has(day) == (offer.span.has(day) and day < today) }
  }

  if not (offer.span.first < today <= offer.span.last) { return none }
  Offer { ..offer, span: Span { first: offer.span.first, last: today - 1 } }
}

// The products and regions that were removed stay, and are left out from today on. Those that were
// added are left out until then. Returns none unless the offer ran yesterday and runs today.
fn changed_today(saved: Offer, edited: Offer, today: Day) -> Offer? {
  claim (result is not none) == (saved.span.has(today - 1) and saved.span.has(today))

  // From today on, it runs just as it was entered.
  claim if result is some(offer) {
    offer == Offer {
      ..edited,
      skus: offer.skus,
      regions: offer.regions,
      exceptions: offer.exceptions,
    }
      and every sku: Text {
        every region: Region {
          every day in today..=last_day {
            offer.runs(sku, region, day) == edited.runs(sku, region, day)
          }
        }
      }
  }

  // Before today, it runs as if its products and regions hadn't been touched.
  spec untouched = Offer { ..edited, skus: saved.skus, regions: saved.regions }
  claim if result is some(offer) {
    every sku: Text {
      every region: Region {
        every day: Day {
          day >= today or offer.runs(sku, region, day) == untouched.runs(sku, region, day)
        }
      }
    }
  }

  if not (saved.span.first < today <= saved.span.last) { return none }
  past = Span { first: min(saved.span.first, edited.span.first), last: today - 1 }
  Offer {
    ..edited,
    skus: edited.skus + saved.skus.filter(sku => not edited.skus.has(sku)),
    regions: edited.regions + saved.regions.filter(region => not edited.regions.has(region)),
    exceptions: edited.exceptions
      + excepting_extras(edited, saved, past)
      + excepting_extras(saved, edited, Span { first: today, last: last_day }),
  }
}

// Leaves out, on these days, the products and regions that an offer has and the other lacks.
fn excepting_extras(offer: Offer, other: Offer, span: Span) -> List<Exception> {
  skus = offer.skus.filter(sku => not other.skus.has(sku))
  regions = offer.regions.filter(region => not other.regions.has(region))
  var exceptions = List<Exception>()
  if not skus.is_empty() {
    exceptions.push(Exception { span, skus: :only(skus), regions: :all })
  }

  if not regions.is_empty() {
    exceptions.push(Exception { span, skus: :all, regions: :only(regions) })
  }

  exceptions
}

// Returns none unless a new amount was typed over the price in force. Its date may have been moved
// to today too, but any other date is meant as a correction.
fn repriced_today(saved: Product, edited: Product, today: Day) -> Product? {
  // From today on, it has just the prices that were entered.
  claim if result is some(product) {
    product == Product { ..edited, prices: product.prices } and every day: Day {
      day < today or product.price_on(day).amount == edited.price_on(day).amount
    }
  }

  (in_force, typed) = (saved.price_on(today), edited.price_on(today))
  if in_force.from >= today or typed.amount == in_force.amount { return none }
  if typed.from != in_force.from and typed.from != today { return none }
  earlier = edited.prices.filter(it => it.from < typed.from)
  if earlier.any(it => it.from >= in_force.from) { return none }
  later = edited.prices.filter(it => it.from > today)
  Product {
    ..edited,
    prices: earlier + [in_force, ListPrice { from: today, amount: typed.amount }] + later,
  }
}
