// When a list price may be advertised as the regular price, as in "Antes $100".
//
// A list price stands on each day that it's charged with no offer running. Offers that overlap or
// follow each other without a gap are one promotion, and the days are counted up to its start.
import ./days { Day }
import ./money { Centavos }
import ./offer { Offer, Region }
import ./plan { Plan }
import ./product { Product }

spec fn is_promoted(plan: Plan, sku: Str, region: Region, day: Int) -> Bool {
  plan.offers.any(offer => offer.span.has(day) and offer.covers(sku, region))
}

spec fn is_promotion_start(plan: Plan, sku: Str, region: Region, day: Day, start: Day) -> Bool {
  if not is_promoted(plan, sku, region, day) { return start == day }
  start <= day
    and not is_promoted(plan, sku, region, start - 1)
    and every between in start..=day { is_promoted(plan, sku, region, between) }
}

// Whether shoppers paid just `amount` on each of the team's number of days before `start`.
spec fn has_stood(plan: Plan, product: Product, region: Region, amount: Int, start: Day) -> Bool {
  every day in start - plan.standing_days..start {
    day >= product.prices[0].from
      and product.price_on(day).amount == amount
      and not is_promoted(plan, product.sku, region, day)
  }
}

// This day's list price had stood when the promotion began, and hasn't changed since.
pub spec fn is_regular(plan: Plan, product: Product, region: Region, day: Day) -> Bool {
  opaque

  any start: Day { is_regular_from(plan, product, region, day, start) }
}

spec fn is_regular_from(
  plan: Plan,
  product: Product,
  region: Region,
  day: Day,
  start: Day,
) -> Bool {
  amount = product.price_on(day).amount
  is_promotion_start(plan, product.sku, region, day, start)
    and has_stood(plan, product, region, amount, start)
    and every between in start..=day { product.price_on(between).amount == amount }
}

// Returns the day itself if no offer runs on it.
fn promotion_start(plan: Plan, sku: Str, region: Region, day: Day) -> Day {
  claim is_promotion_start(plan, sku, region, day, result)

  if not plan.offers.any(offer => offer.span.has(day) and offer.covers(sku, region)) { return day }
  var start = day
  loop {
    // It steps back an offer at a time, and never over a day that has none.
    invariant every between in start..=day { is_promoted(plan, sku, region, between) }

    earlier = plan.offers.first_where(
      offer => offer.span.has(start - 1) and offer.covers(sku, region)
    ) else return start
    start = earlier.span.first
  }
}

// How long a list price has stood. If the count began when an offer ended, that's `after`.
pub data Standing { days: Int, until: Day, after: Offer? }

pub fn standing(plan: Plan, product: Product, region: Region, day: Day) -> Standing {
  spec since = result.until - result.days
  claim is_promotion_start(plan, product.sku, region, day, result.until) and result.days >= 0
  claim every stood in since..result.until {
    stood >= product.listed_since(day) and not is_promoted(plan, product.sku, region, stood)
  }

  // No day that should count is left out.
  claim since <= product.listed_since(day) or is_promoted(plan, product.sku, region, since - 1)

  until = promotion_start(plan, product.sku, region, day)
  listed = product.listed_since(day)
  earlier =
    plan.offers.filter(offer => offer.span.first < until and offer.covers(product.sku, region))
  if earlier.max_by(offer => offer.span.last) is some(latest) and latest.span.last >= listed {
    return Standing { days: until - latest.span.last - 1, until, after: latest }
  }

  Standing { days: max(until - listed, 0), until, after: none }
}

// This is the only source of the "Antes" on a shelf tag.
pub fn regular_price(plan: Plan, product: Product, region: Region, day: Day) -> Centavos? {
  spec stood = standing(plan, product, region, day)
  claim (result is none) == (stood.days < plan.standing_days)
  claim (result is not none) == is_regular(plan, product, region, day)

  // A shopper is never shown a regular price that wasn't really being paid.
  claim if result is some(amount) {
    amount == product.price_on(day).amount and has_stood(plan, product, region, amount, stood.until)
  }

  if standing(plan, product, region, day).days < plan.standing_days { return none }
  product.price_on(day).amount
}

// A regular price lasts for as long as the promotion and the list price do.
pub proof fn stays_regular(plan: Plan, product: Product, region: Region, day: Day, later: Day) {
  require day <= later and is_regular(plan, product, region, day)
  require every between in day..=later {
    is_promoted(plan, product.sku, region, between)
      and product.price_on(between) == product.price_on(day)
  }

  claim is_regular(plan, product, region, later)
}
