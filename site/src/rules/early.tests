import ./fixtures { march, offer, product, span, with_antes }

test "only an offer that asks for the regular price is warned that it's too new" {
  quiet = offer("quiet", :percent_off(5))
  loud = Offer { ..offer("loud", :percent_off(5)), shows_regular_price: true, regions: [:centro] }
  plan = Plan { products: [product("soap", changes: [(4, 11_000)])], offers: [quiet, loud] }
  [early] = early_offers(plan, span(1, 31)) else panic("there's one warning")
  expect early.offer.name == "loud"
  expect early.tags.map(tag => (tag.region, tag.day)) == [(:centro, march(4))]
}

// An offer on soap and talc, after one that stops the count for one product in one region.
fn warnings_after(sku: Str, region: Region) -> List<EarlyOffer> {
  earlier = Offer { ..offer("earlier", :percent_off(5)), skus: [sku], regions: [region] }
  loud = Offer { ..offer("loud", :percent_off(5), first: 15, last: 20), skus: ["soap", "talc"] }
  plan = Plan { products: [product("soap"), product("talc")], offers: [earlier, with_antes(loud)] }
  early_offers(plan, span(1, 31))
}

test "a warning is new if it has moved to another product or region" {
  before = warnings_after("soap", :centro)
  expect newly_early(before, before).is_empty() and newly_early(before, []).is_empty()
  expect newly_early([], before) == before
  expect newly_early(before, warnings_after("talc", :centro)).size == 1
  expect newly_early(before, warnings_after("soap", :sureste)).size == 1
}
