// When a list price may be advertised as the regular price, as in "Antes $100".
//
// A list price stands on each day that it's charged with no offer running. Offers that overlap or
// follow each other without a gap are one promotion, and the days are counted up to its start.
import ./days { Day, Span }
import ./money { Centavos }
import ./offer { Offer, Region }
import ./own_offers { OwnOffers }
import ./plan { Plan }
import ./product { Product }

pub spec fn is_promoted(plan: Plan, sku: Str, region: Region, day: Int) -> Bool {
  plan.offers.any(offer => offer.runs(sku, region, day))
}

spec fn is_promotion_start(plan: Plan, sku: Str, region: Region, day: Day, start: Day) -> Bool {
  if not is_promoted(plan, sku, region, day) { return start == day }
  start <= day
    and not is_promoted(plan, sku, region, start - 1)
    and every between in start..=day { is_promoted(plan, sku, region, between) }
}

// Whether shoppers paid just `amount` on each of the team's number of days before `start`.
spec fn has_stood(plan: Plan, product: Product, region: Region, amount: Int, start: Day) -> Bool {
  every day in start - plan.standing_days..start {
    day >= product.prices[0].from
      and product.price_on(day).amount == amount
      and not is_promoted(plan, product.sku, region, day)
  }
}

// This day's list price had stood when the promotion began, and hasn't changed since.
pub spec fn is_regular(plan: Plan, product: Product, region: Region, day: Day) -> Bool {
  opaque

  any start: Day { is_regular_from(plan, product, region, day, start) }
}

spec fn is_regular_from(
  plan: Plan,
  product: Product,
  region: Region,
  day: Day,
  start: Day,
) -> Bool {
  amount = product.price_on(day).amount
  is_promotion_start(plan, product.sku, region, day, start)
    and has_stood(plan, product, region, amount, start)
    and every between in start..=day { product.price_on(between).amount == amount }
}

// The days that are on offer, up to this one at least.
fn promoted_spans(offers: [Offer], sku: Str, region: Region, day: Day) -> List<Span> {
  claim every earlier: Int {
    earlier > day
      or result.any(it => it.has(earlier)) == offers.any(it => it.runs(sku, region, earlier))
  }

  var spans = List<Span>()
  for offer in offers {
    if offer.span.first <= day { spans.append(offer.stretches(sku, region)) }
  }

  spans
}

// Returns the day itself if no offer runs on it.
fn promotion_start(promoted: [Span], day: Day) -> Day {
  claim if promoted.any(span => span.has(day)) {
    result <= day
      and not promoted.any(span => span.has(result - 1))
      and every between in result..=day { promoted.any(span => span.has(between)) }
  } else {
    result == day
  }

  if not promoted.any(span => span.has(day)) { return day }
  var start = day
  loop {
    // It steps back a span at a time, and never over a day that has no offer.
    invariant every between in start..=day { promoted.any(span => span.has(between)) }

    earlier = promoted.first_where(span => span.has(start - 1)) else return start
    start = earlier.first
  }
}

// How long a list price has stood. If the count began when an offer stopped, that's `after`, which
// is narrowed to the product.
pub data Standing { days: Int, until: Day, after: Offer? }

pub spec fn Standing.is_true(self, plan: Plan, product: Product, region: Region, day: Day) -> Bool {
  (since, listed) = (@until - @days, product.listed_since(day))
  is_promotion_start(plan, product.sku, region, day, @until)
    and @days >= 0
    and every stood in since..@until {
      stood >= listed and not is_promoted(plan, product.sku, region, stood)
    }
    // No day that should count is left out.
    and (since <= listed or is_promoted(plan, product.sku, region, since - 1))
    and if @after is some(offer) { offer.runs(product.sku, region, since - 1) }
}

pub fn standing(own: OwnOffers, region: Region, day: Day) -> Standing {
  claim result.is_true(own.plan, own.product, region, day)
  claim (result.days >= own.plan.standing_days) == is_regular(own.plan, own.product, region, day)

  promoted = promoted_spans(own.offers, own.product.sku, region, day)
  until = promotion_start(promoted, day)
  listed = own.product.listed_since(day)
  earlier = promoted.filter(span => span.first < until)
  if earlier.max_by(span => span.last) is some(latest) and latest.last >= listed {
    return Standing {
      days: until - latest.last - 1,
      until,
      after: own.offers.first_where(offer => offer.runs(own.product.sku, region, latest.last)),
    }
  }

  Standing { days: max(until - listed, 0), until, after: none }
}

// This is the only source of the price that a shelf tag's "Antes" and "Ahorras" go by.
pub fn regular_price(plan: Plan, product: Product, region: Region, day: Day) -> Centavos? {
  spec stood = standing(OwnOffers(plan, product), region, day)
  claim (result is none) == (stood.days < plan.standing_days)
  claim (result is not none) == is_regular(plan, product, region, day)

  // A shopper is never shown a regular price that wasn't really being paid.
  claim if result is some(amount) {
    amount == product.price_on(day).amount and has_stood(plan, product, region, amount, stood.until)
  }

  if standing(OwnOffers(plan, product), region, day).days < plan.standing_days { return none }
  product.price_on(day).amount
}

// A regular price lasts for as long as the promotion and the list price do.
pub proof fn stays_regular(plan: Plan, product: Product, region: Region, day: Day, later: Day) {
  require day <= later and is_regular(plan, product, region, day)
  require every between in day..=later {
    is_promoted(plan, product.sku, region, between)
      and product.price_on(between) == product.price_on(day)
  }

  claim is_regular(plan, product, region, later)
}

// A price can't become regular partway through a promotion.
pub proof fn was_regular(plan: Plan, product: Product, region: Region, day: Day, later: Day) {
  require day <= later
  require every between in day..=later { is_promoted(plan, product.sku, region, between) }
  claim is_regular(plan, product, region, day) or not is_regular(plan, product, region, later)
}
