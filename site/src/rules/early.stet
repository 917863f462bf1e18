// Finds the offers that ask for an "Antes" that their tags can't have.
import ./days { Day, Span }
import ./offer { Offer, Region }
import ./own_offers { OwnOffers, is_catalog_of }
import ./pieces { is_uniform, pieces }
import ./plan { Plan }
import ./product { Product }
import ./regular { Standing, is_promoted, is_regular, standing, stays_regular, was_regular }

part proofs/early

// A shelf tag that can't have the "Antes" that its offer asks for, from `day` through `last`. After
// an exception the count starts again, so an offer may have several for one product and region.
pub data EarlyTag { product: Product, region: Region, day: Day, last: Day, standing: Standing }
pub data EarlyOffer { offer: Offer, tags: List<EarlyTag> }

pub fn early_offers(plan: Plan, period: Span) -> List<EarlyOffer> {
  // No offer goes without an "Antes" that it asked for, unless there's a warning.
  claim every offer in plan.offers {
    not offer.shows_regular_price
      or warns_of_all([], plan, offer, period)
      or result.any(early => early.offer == offer and warns_of_all(early.tags, plan, offer, period))
  }

  // There are no false alarms.
  claim every early in result {
    plan.offers.has(early.offer)
      and early.offer.shows_regular_price
      and early.tags.size > 0
      and early.tags.all(tag => tag.is_true(plan, early.offer, period))
  }

  catalog = OwnOffers.of_each(plan)
  var found = List<EarlyOffer>()
  for offer in plan.offers {
    if not offer.shows_regular_price { continue }
    tags = offer_tags(plan, catalog, offer, period)
    if not tags.is_empty() { found.push(EarlyOffer { offer, tags }) }
  }

  found.sorted_by(it => it.offer.span.first)
}

pub spec fn EarlyTag.is_true(self, plan: Plan, offer: Offer, period: Span) -> Bool {
  plan.products.has(@product)
    and period.first <= @day <= @last <= period.last
    and @standing.is_true(plan, @product, @region, @day)
    and every day: Day {
      if @day <= day <= @last {
        offer.runs(@product.sku, @region, day) and not is_regular(plan, @product, @region, day)
      }
    }
}

// On each of the offer's days, each of its prices is regular, or else is warned of.
pub spec fn warns_of_all(tags: [EarlyTag], plan: Plan, offer: Offer, period: Span) -> Bool {
  every product in plan.products {
    not offer.skus.has(product.sku)
      or offer.regions.all(region => warns_of(tags, plan, product, region, offer, period))
  }
}

spec fn warns_of(
  tags: [EarlyTag],
  plan: Plan,
  product: Product,
  region: Region,
  offer: Offer,
  period: Span,
) -> Bool {
  every day: Day {
    if offer.runs(product.sku, region, day)
        and period.has(day)
        and not is_regular(plan, product, region, day) {
      tags.any(
        tag => tag.product == product and tag.region == region and tag.day <= day <= tag.last
      )
    }
  }
}

fn offer_tags(plan: Plan, catalog: [OwnOffers], offer: Offer, period: Span) -> List<EarlyTag> {
  proved require plan.offers.has(offer) and is_catalog_of(catalog, plan)
  claim warns_of_all(result, plan, offer, period)
  claim every tag in result { tag.is_true(plan, offer, period) }

  if offer.span.overlap(period) is none { return [] }
  skus = Set.of(offer.skus)
  var tags = List<EarlyTag>()
  for i, own in catalog {
    invariant every done in plan.products[..i] {
      not offer.skus.has(done.sku)
        or offer.regions.all(region => warns_of(tags, plan, done, region, offer, period))
    }

    if skus.has(own.product.sku) { tags.append(product_tags(own, offer, period)) }
  }

  tags
}

fn product_tags(own: OwnOffers, offer: Offer, period: Span) -> List<EarlyTag> {
  proved require own.plan.offers.has(offer) and own.plan.products.has(own.product)
  proved require offer.skus.has(own.product.sku)
  claim every region in offer.regions {
    warns_of(result, own.plan, own.product, region, offer, period)
  }

  claim every tag in result { tag.is_true(own.plan, offer, period) }

  narrowed = offer.narrowed(own.product.sku)
  var tags = List<EarlyTag>()
  for region in offer.regions { tags.append(region_tags(own, narrowed, region, period)) }

  tags
}

fn region_tags(own: OwnOffers, narrowed: Offer, region: Region, period: Span) -> List<EarlyTag> {
  proved require own.offers.has(narrowed) and own.plan.products.has(own.product)
  claim warns_of(result, own.plan, own.product, region, narrowed, period)
  claim every tag in result { tag.is_true(own.plan, narrowed, period) }

  checked = narrowed.stretches(own.product.sku, region).filter_map(it => it.overlap(period))
  var tags = List<EarlyTag>()
  for i, stretch in checked {
    invariant every done in checked[..i] {
      warns_of(tags, own.plan, own.product, region, narrowed, done)
    }

    if stretch_tag(own, region, stretch) is some(tag) { tags.push(tag) }
  }

  tags
}

// The tag for just those days of a stretch on offer whose price isn't regular, if there are any.
fn stretch_tag(own: OwnOffers, region: Region, stretch: Span) -> EarlyTag? {
  proved require every day in stretch.first..=stretch.last {
    is_promoted(own.plan, own.product.sku, region, day)
  }

  claim if result is some(tag) {
    tag.product == own.product
      and tag.region == region
      and stretch.first <= tag.day <= tag.last <= stretch.last
      and tag.standing.is_true(own.plan, own.product, region, tag.day)
  }

  claim every day: Day {
    (result is some(tag) and tag.day <= day <= tag.last)
      == (stretch.has(day) and not is_regular(own.plan, own.product, region, day))
  }

  // While an offer runs without a gap, only a new list price can change the answer.
  (plan, product) = (own.plan, own.product)
  spans = pieces([], [product], stretch)
  proof pieces_stay_regular(plan, product, region, spans)
  day = (try spans.first_where(
    it => standing(own, region, it.first).days < plan.standing_days
  )).first
  prove every later: Day {
    if day <= later <= stretch.last { not is_regular(plan, product, region, later) }
  } by {
    was_regular(plan, product, region, day, later)
  }

  EarlyTag { product, region, day, last: stretch.last, standing: standing(own, region, day) }
}

// The offers that a change would cost an "Antes": on another product, region or day.
pub fn newly_early(before: [EarlyOffer], after: [EarlyOffer]) -> List<EarlyOffer> {
  after.filter(early => {
    known = before.first_where(it => it.offer.id == early.offer.id) else return true
    var by_sku = Map<Text, List<EarlyTag>>()
    for tag in known.tags { by_sku.get_or_insert(tag.product.sku, []).push(tag) }
    not early.tags.all(tag => by_sku.get(tag.product.sku)?.any(it => it.includes(tag)) else false)
  })
}

fn EarlyTag.includes(self, other: EarlyTag) -> Bool {
  @product.sku == other.product.sku
    and @region == other.region
    and @day <= other.day
    and other.last <= @last
}
