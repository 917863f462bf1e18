// Finds the offers that ask for an "Antes" that their tags can't have.
import ./days { Day, Span }
import ./offer { Offer, Region }
import ./pieces { is_uniform, pieces }
import ./plan { Plan }
import ./product { Product }
import ./regular { Standing, is_promoted, is_regular, standing_among, stays_regular, was_regular }

part proofs/early

// A shelf tag that can't have the "Antes" that its offer asks for, from `day` through `last`. After
// an exception the count starts again, so an offer may have several for one product and region.
pub data EarlyTag { product: Product, region: Region, day: Day, last: Day, standing: Standing }
pub data EarlyOffer { offer: Offer, tags: List<EarlyTag> }

pub fn early_offers(plan: Plan, period: Span) -> List<EarlyOffer> {
  // No offer goes without an "Antes" that it asked for, unless there's a warning.
  claim every offer in plan.offers {
    not offer.shows_regular_price
      or warns_of_all([], plan, offer, period)
      or result.any(early => early.offer == offer and warns_of_all(early.tags, plan, offer, period))
  }

  // There are no false alarms.
  claim every early in result {
    plan.offers.has(early.offer)
      and early.offer.shows_regular_price
      and early.tags.size > 0
      and early.tags.all(tag => tag.is_true(plan, early.offer, period))
  }

  by_product = plan.offers_by_product()
  var found = List<EarlyOffer>()
  for offer in plan.offers {
    if not offer.shows_regular_price { continue }
    tags = early_tags(plan, by_product, offer, period)
    if not tags.is_empty() { found.push(EarlyOffer { offer, tags }) }
  }

  found.sorted_by(it => it.offer.span.first)
}

pub spec fn EarlyTag.is_true(self, plan: Plan, offer: Offer, period: Span) -> Bool {
  plan.products.has(@product)
    and period.first <= @day <= @last <= period.last
    and @standing.is_true(plan, @product, @region, @day)
    and every day: Day {
      if @day <= day <= @last {
        offer.runs(@product.sku, @region, day) and not is_regular(plan, @product, @region, day)
      }
    }
}

// On each of the offer's days, each of its prices is regular, or else is warned of.
pub spec fn warns_of_all(tags: [EarlyTag], plan: Plan, offer: Offer, period: Span) -> Bool {
  every product in plan.products {
    not offer.skus.has(product.sku)
      or offer.regions.all(region => warns_of(tags, plan, product, region, offer, period))
  }
}

spec fn warns_of(
  tags: [EarlyTag],
  plan: Plan,
  product: Product,
  region: Region,
  offer: Offer,
  period: Span,
) -> Bool {
  every day: Day {
    if offer.runs(product.sku, region, day)
        and period.has(day)
        and not is_regular(plan, product, region, day) {
      tags.any(
        tag => tag.product == product and tag.region == region and tag.day <= day <= tag.last
      )
    }
  }
}

fn early_tags(plan: Plan, by_product: [List<Offer>], offer: Offer, period: Span) -> List<EarlyTag> {
  proved require plan.offers.has(offer) and by_product == plan.offers_by_product()
  claim warns_of_all(result, plan, offer, period)
  claim every tag in result { tag.is_true(plan, offer, period) }

  if offer.span.overlap(period) is none { return [] }
  skus = Set.of(offer.skus)
  var tags = List<EarlyTag>()
  for i, product in plan.products {
    invariant every done in plan.products[..i] {
      not offer.skus.has(done.sku)
        or offer.regions.all(region => warns_of(tags, plan, done, region, offer, period))
    }

    if skus.has(product.sku) {
      tags.append(product_tags(plan, by_product[i], offer, product, period))
    }
  }

  tags
}

fn product_tags(
  plan: Plan,
  own: [Offer],
  offer: Offer,
  product: Product,
  period: Span,
) -> List<EarlyTag> {
  proved require plan.offers.has(offer) and plan.products.has(product)
  proved require own == plan.offers_on(product.sku) and offer.skus.has(product.sku)
  claim every region in offer.regions { warns_of(result, plan, product, region, offer, period) }
  claim every tag in result { tag.is_true(plan, offer, period) }

  narrowed = offer.narrowed(product.sku)
  var tags = List<EarlyTag>()
  for region in offer.regions {
    tags.append(region_tags(plan, own, narrowed, product, region, period))
  }

  tags
}

fn region_tags(
  plan: Plan,
  own: [Offer],
  offer: Offer,
  product: Product,
  region: Region,
  period: Span,
) -> List<EarlyTag> {
  proved require plan.products.has(product)
    and own == plan.offers_on(product.sku)
    and own.has(offer)
  claim warns_of(result, plan, product, region, offer, period)
  claim every tag in result { tag.is_true(plan, offer, period) }

  checked = offer.stretches(product.sku, region).filter_map(stretch => stretch.overlap(period))
  var tags = List<EarlyTag>()
  for i, running in checked {
    invariant every done in checked[..i] { warns_of(tags, plan, product, region, offer, done) }

    if stretch_tag(plan, own, offer, product, region, running) is some(tag) { tags.push(tag) }
  }

  tags
}

fn stretch_tag(
  plan: Plan,
  own: [Offer],
  offer: Offer,
  product: Product,
  region: Region,
  running: Span,
) -> EarlyTag? {
  proved require plan.products.has(product)
    and own == plan.offers_on(product.sku)
    and own.has(offer)
  proved require every day in running.first..=running.last { offer.runs(product.sku, region, day) }
  claim if result is some(tag) {
    tag.product == product and tag.region == region and tag.is_true(plan, offer, running)
  }

  claim every day: Day {
    if running.has(day) and not is_regular(plan, product, region, day) {
      result is some(tag) and tag.day <= day <= tag.last
    }
  }

  // While an offer runs without a gap, only a new list price can change the answer.
  spans = pieces([], [product], running)
  prove every day in running.first..=running.last { is_promoted(plan, product.sku, region, day) }
  proof first_days_tell(plan, product, region, spans)
  day = (try spans.first_where(
    it => standing_among(plan, own, product, region, it.first).days < plan.standing_days
  )).first
  prove every later: Day {
    if day <= later <= running.last { not is_regular(plan, product, region, later) }
  } by {
    was_regular(plan, product, region, day, later)
  }

  EarlyTag {
    product,
    region,
    day,
    last: running.last,
    standing: standing_among(plan, own, product, region, day),
  }
}

// The offers that a change would cost an "Antes": on another product, region or day.
pub fn newly_early(before: [EarlyOffer], after: [EarlyOffer]) -> List<EarlyOffer> {
  after.filter(early => {
    known = before.first_where(it => it.offer.id == early.offer.id) else return true
    var by_sku = Map<Text, List<EarlyTag>>()
    for tag in known.tags { by_sku.get_or_insert(tag.product.sku, []).push(tag) }
    not early.tags.all(tag => by_sku.get(tag.product.sku)?.any(it => it.includes(tag)) else false)
  })
}

fn EarlyTag.includes(self, other: EarlyTag) -> Bool {
  @product.sku == other.product.sku
    and @region == other.region
    and @day <= other.day
    and other.last <= @last
}
