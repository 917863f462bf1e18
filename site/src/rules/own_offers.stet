// One product's own offers: those that are on it, each narrowed to it. An offer may list thousands
// of products, so whatever asks about one product many times gathers these first.
import ./days { Span, first_day, last_day }
import ./offer { Offer, Region }
import ./plan { Plan }
import ./product { Product }

pub type OwnOffers {
  pub readonly plan: read Plan,
  pub readonly product: read Product,
  pub readonly offers: List<Offer>,
}
  // On this product, they run just where and when the plan's offers do.
  claim are_own(@offers, @plan, @product.sku)

spec fn are_own(own: [Offer], plan: Plan, sku: Str) -> Bool {
  plan.offers.all(offer => not offer.skus.has(sku) or own.has(offer.narrowed(sku)))
    and every region: Region {
      every day: Int {
        own.any(it => it.runs(sku, region, day)) == plan.offers.any(it => it.runs(sku, region, day))
      }
    }
}

pub fn OwnOffers.new(plan: Plan, product: Product) -> OwnOffers {
  claim result.plan == plan and result.product == product

  calendar = Span { first: first_day, last: last_day }
  OwnOffers { plan, product, offers: own_offers_during(plan, product.sku, calendar) }
}

// Those of each product in turn, without searching each offer's list for each of them.
pub fn OwnOffers.of_each(plan: Plan) -> List<OwnOffers> {
  claim is_catalog_of(result, plan)

  sku_sets = plan.offers.map(offer => Set.of(offer.skus))
  var found = List<OwnOffers>()
  for product in plan.products {
    var offers = List<Offer>()
    for i, offer in plan.offers {
      if sku_sets[i].has(product.sku) { offers.push(offer.narrowed(product.sku)) }
    }

    found.push(OwnOffers { plan, product, offers })
  }

  found
}

pub spec fn is_catalog_of(catalog: [OwnOffers], plan: Plan) -> Bool {
  catalog.size == plan.products.size
    and every i, own in catalog { own.plan == plan and own.product == plan.products[i] }
}

// Just those that have a day in the period, which spares searching the others' lists.
pub fn own_offers_during(plan: Plan, sku: Str, period: Span) -> List<Offer> {
  claim every offer in plan.offers {
    offer.span.overlap(period) is none or not offer.skus.has(sku) or result.has(offer.narrowed(sku))
  }

  plan.offers
    .filter(offer => offer.span.overlap(period) is not none and offer.skus.has(sku))
    .map(offer => offer.narrowed(sku))
}
