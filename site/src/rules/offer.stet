// An offer, and whether two of them may be used together.
import json { Json }
import ./days { Span }
import ./deal { Deal, Kind }
import ./exception { Exception }

pub table Region | label: Str {
  noroeste       | "Noroeste"
  noreste        | "Noreste"
  occidente      | "Occidente"
  centro         | "Centro"
  sureste        | "Sureste"
}

pub data Offer {
  // It's random, so that offers made on different computers can be put in one plan.
  key id: Text,
  name: Text,
  owner: Text,
  span: Span,
  deal: Deal,
  skus: List<Text>,
  regions: List<Region>,
  // The kinds of offer that it may be used with. It has none if it can't be combined at all.
  stacks_with: List<Kind>,
  // The ids of offers that it's never used with, whatever their kind.
  never_with: List<Text> = [],
  // Whether its shelf tags should say "Antes" and the regular price.
  shows_regular_price: Bool = false,
  // They have their own dates, which stay when the offer's change.
  exceptions: List<Exception> = [],
}

pub Offer is Json

pub fn Offer.covers(self, sku: Str, region: Region) -> Bool {
  @regions.has(region) and @skus.has(sku)
}

pub fn Offer.runs(self, sku: Str, region: Region, day: Int) -> Bool {
  @span.has(day) and @covers(sku, region) and not @exceptions.any(it => it.covers(sku, region, day))
}

// The days on which it runs for this product in this region, as the fewest spans, in order.
pub fn Offer.stretches(self, sku: Str, region: Region) -> List<Span> {
  claim every day: Int { result.any(span => span.has(day)) == @runs(sku, region, day) }

  if not @covers(sku, region) { return [] }
  var left: List<Span> = [@span]
  for exception in @exceptions {
    if exception.has_region(region) and exception.has_product(sku) {
      left = left.flat_map(span => span.without(exception.span))
    }
  }

  left
}

// Whether the product is on it, or on one of its exceptions.
pub spec fn Offer.names(self, sku: Str) -> Bool {
  @skus.has(sku) or @exceptions.any(it => it.skus is :only(skus) and skus.has(sku))
}

pub fn Offer.named_skus(self) -> List<Text> {
  claim every sku: Text { result.has(sku) == @names(sku) }

  @skus + @exceptions.flat_map(it => if it.skus is :only(skus) { skus } else { [] })
}

// Takes the other products off it and off its exceptions, and drops an exception that has no more.
pub fn Offer.keeping_products(self, is_kept: fn(Text) -> Bool) -> Offer {
  Offer {
    ..self,
    skus: @skus.filter(sku => is_kept(sku)),
    exceptions: @exceptions.filter_map(it => it.keeping_products(is_kept)),
  }
}

// The offer on just this product, so that asking where it runs doesn't search a list of thousands.
pub fn Offer.narrowed(self, sku: Str) -> Offer {
  proved require @skus.has(sku)
  claim every region: Region {
    every day: Int { result.runs(sku, region, day) == @runs(sku, region, day) }
  }

  own = @exceptions.filter(it => it.has_product(sku))
  Offer { ..self, skus: [sku], exceptions: own.map(it => Exception { ..it, skus: :all }) }
}

fn Offer.accepts(self, other: Offer) -> Bool {
  @stacks_with.has(other.deal.kind()) and not @never_with.has(other.id)
}

// Both have to agree. Two multibuys never combine, since a unit can only count toward one.
pub fn can_combine(a: Offer, b: Offer) -> Bool {
  // A shopper is denied a combination for these reasons, and for no other. So nobody's refusal can
  // be overridden from the other offer.
  claim (not result)
    == (not a.stacks_with.has(b.deal.kind())
      or not b.stacks_with.has(a.deal.kind())
      or a.never_with.has(b.id)
      or b.never_with.has(a.id)
      or (a.deal.kind() == :multibuy and b.deal.kind() == :multibuy))

  are_multibuys = a.deal.kind() == :multibuy and b.deal.kind() == :multibuy
  a.accepts(b) and b.accepts(a) and not are_multibuys
}
