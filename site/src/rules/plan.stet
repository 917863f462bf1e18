// Everything that a team has scheduled.
import json { Json }
import ./offer { Offer, Region }
import ./product { Product }
import ./shelf { Shelf }

pub type StandingDays = Int where 1 <= it <= 365, "Enter from 1 to 365 days."

pub data Plan {
  products: List<Product> = [],
  offers: List<Offer> = [],
  // How long a list price has to stand before it's advertised as the regular price.
  standing_days: StandingDays = 14,
}

pub Plan is Json

// A saved plan won't load again unless this holds.
pub spec fn Plan.has_distinct_keys(self) -> Bool {
  @products.all_distinct(product => product.sku) and @offers.all_distinct(offer => offer.id)
}

pub spec fn Plan.has_each_once(self, offers: [Offer]) -> Bool {
  offers.all(offer => @offers.has(offer)) and offers.all_distinct(offer => offer.id)
}

pub spec fn Plan.has_products_of(self, offer: Offer) -> Bool {
  every sku: Text { not offer.names(sku) or @products.any(it => it.sku == sku) }
}

pub spec fn Plan.has_offer(self, id: Str) -> Bool { @offers.any(offer => offer.id == id) }

pub fn Plan.offer(self, id: Str) -> Offer? { @offers.first_where(offer => offer.id == id) }
pub fn Plan.product(self, sku: Str) -> Product? { @products.first_where(it => it.sku == sku) }

pub fn Plan.skus(self) -> Set<Text> {
  claim every sku: Text { result.has(sku) == @products.any(it => it.sku == sku) }

  Set.of(@products.map(product => product.sku))
}

pub fn Plan.shelf(self, product: Product, region: Region, day: Int) -> Shelf {
  claim result.list_price == product.price_on(day).amount and result.cost == product.cost

  // It has each offer that runs there on that day, its first and last days included, and no other.
  spec scheduled = @offers.filter(it => {
    it.span.first <= day <= it.span.last
      and it.skus.has(product.sku)
      and it.regions.has(region)
      and it.exceptions.all(exception => not exception.covers(product.sku, region, day))
  })

  claim is_permutation(result.offers, scheduled)
  claim if @has_distinct_keys() { @has_each_once(result.offers) }

  running = @offers.filter(offer => offer.runs(product.sku, region, day))
  Shelf(product.price_on(day).amount, product.cost, running)
}

// Replaces the offer that has this id, or else adds it.
pub fn Plan.put_offer(edit self, offer: Offer) {
  claim @offers.has(offer) and identical(self, Plan { ..old self, offers: @offers })
  claim every other in old @offers { other.id == offer.id or @offers.has(other) }
  claim every other in @offers { other == offer or old @offers.has(other) }
  claim if old @has_distinct_keys() { @has_distinct_keys() }

  match @offers.find_where(it => it.id == offer.id) {
    some(at) => @offers[at] = offer
    none => @offers.push(offer)
  }
}

pub fn Plan.with_offers(self, changed: [Offer]) -> Plan {
  claim identical(result, Plan { ..self, offers: result.offers })
  claim if changed.all_distinct(it => it.id) { changed.all(it => result.offers.has(it)) }
  claim every offer in @offers {
    result.offers.has(offer) or changed.any(it => it.id == offer.id)
  }

  claim every offer in result.offers { @offers.has(offer) or changed.has(offer) }
  claim if @has_distinct_keys() { result.has_distinct_keys() }

  var plan = copy self
  for offer in changed { plan.put_offer(offer) }
  plan
}

pub fn Plan.remove_offer(edit self, id: Str) {
  claim identical(self, Plan { ..old self, offers: @offers })
  claim every other: Text { @has_offer(other) == (other != id and old @has_offer(other)) }
  claim if old @has_distinct_keys() { @has_distinct_keys() }

  // The others keep every detail, and every refusal but of this one.
  claim every offer in @offers {
    (old @offers).any(
      it => offer == Offer { ..it, never_with: it.never_with.filter(other => other != id) }
    )
  }

  @offers.retain(offer => offer.id != id)
  for edit offer in @offers { offer.never_with.retain(other => other != id) }
}

pub fn Plan.put_product(edit self, product: Product) {
  claim @products.has(product) and identical(self, Plan { ..old self, products: @products })
  claim every other in old @products { other.sku == product.sku or @products.has(other) }
  claim every other in @products { other == product or old @products.has(other) }
  claim if old @has_distinct_keys() { @has_distinct_keys() }

  match @products.find_where(it => it.sku == product.sku) {
    some(at) => @products[at] = product
    none => @products.push(product)
  }
}

pub fn Plan.offers_only_on(self, sku: Str) -> List<Offer> {
  @offers.filter(offer => offer.skus.all(it => it == sku))
}

// No refusal of an offer that's still in the plan is lost, and none is made up.
spec fn Plan.keeps_refusals(self, after: [Text], before: [Text]) -> Bool {
  before.all(id => after.has(id) or not @has_offer(id)) and after.all(id => before.has(id))
}

// An offer that's left with no product goes too.
pub fn Plan.remove_product(edit self, sku: Str) {
  claim @products == (old @products).filter(product => product.sku != sku)
  claim every offer in @offers { not offer.skus.has(sku) }
  claim if old @has_distinct_keys() {
    @has_distinct_keys() and every offer in old @offers {
      @has_offer(offer.id) == offer.skus.any(other => other != sku)
    }
  }

  // The offers that stay keep their other products, their details and their refusals of each other.
  claim every offer in @offers {
    (old @offers).any(
      it => offer == Offer {
        ..it,
        skus: it.skus.filter(other => other != sku),
        never_with: offer.never_with,
        exceptions: it.exceptions.filter_map(
          exception => exception.keeping_products(other => other != sku)
        ),
      } and @keeps_refusals(offer.never_with, it.never_with)
    )
  }

  emptied = @offers_only_on(sku)
  for i, offer in emptied {
    invariant every id: Text {
      @has_offer(id) == (old @has_offer(id) and not emptied[..i].any(it => it.id == id))
    }

    invariant every kept in @offers {
      (old @offers).any(
        it => kept == Offer { ..it, never_with: kept.never_with }
          and @keeps_refusals(kept.never_with, it.never_with)
      )
    }

    @remove_offer(offer.id)
  }

  // Each offer that's left has another product, and keeps its id.
  prove every offer in old @offers {
    offer.skus.any(other => other != sku) or not @has_offer(offer.id)
  }

  spec left = self
  @offers = @offers.map(offer => offer.keeping_products(other => other != sku))
  prove every id: Text { @has_offer(id) == left.has_offer(id) }
  @products.retain(product => product.sku != sku)
}
