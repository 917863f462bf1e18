import ./fixtures { march, offer, product, span }

test "only an offer that asks for the regular price is warned that it's too new" {
  quiet = offer("quiet", :percent_off(5))
  loud = Offer { ..offer("loud", :percent_off(5)), shows_regular_price: true, regions: [:centro] }
  plan = Plan { products: [product("soap", changes: [(4, 11_000)])], offers: [quiet, loud] }
  [early] = early_offers(plan, span(1, 31)) else panic("there's one warning")
  expect early.offer.name == "loud"
  expect early.tags.map(tag => (tag.region, tag.day)) == [(:centro, march(4))]
}
