import ./fixtures { bundle, exclusive, march, offer, product, with_antes }

fn tag_with(offers: [offer.Offer], quantity: Quantity) -> Tag {
  soap = product("soap")
  shelf_tag(Plan { products: [soap], offers }, soap, :centro, march(1), quantity)
}

test "a multibuy asks for the regular price only once the shopper takes enough" {
  pair = with_antes(offer("pair", bundle(2, 15_000)))
  offers = [pair, offer("quiet", :percent_off(5))]
  expect tag_with(offers, 1).is_offer and tag_with(offers, 1).regular_total is none
  expect tag_with(offers, 3).regular_total == 30_000
}

test "an offer that loses to a cheaper one doesn't put its regular price on the tag" {
  loud = with_antes(exclusive("loud", :percent_off(10)))
  expect tag_with([loud, offer("quiet", :percent_off(9))], 1).regular_total == 10_000
  expect tag_with([loud, offer("quiet", :percent_off(11))], 1).regular_total is none
}

test "a special price that's no lower than the list price isn't shown as an offer" {
  tag = tag_with([with_antes(offer("same", :special_price(10_000)))], 1)
  expect not tag.is_offer and tag.regular_total is none
}

test "of two offers that tie, the earlier kind is used, and then the first in the plan" {
  loud = with_antes(exclusive("loud", :percent_off(10)))
  (twin, coupon) = (offer("twin", :percent_off(10)), offer("coupon", :pesos_off(1000)))
  expect tag_with([coupon, loud], 1).regular_total == 10_000
  expect tag_with([loud, twin], 1).regular_total == 10_000
  expect tag_with([twin, loud], 1).regular_total is none
}
