import ./deal { Deal }
import ./fixtures { bundle, exclusive, march, offer, product, with_antes }
import ./offer as offers { Offer }
import ./price_model { model_baskets }
import ./random_plans { plan_count, random_plan }

fn tag_with(offers: [Offer], quantity: Quantity) -> Tag {
  jabon = product("Jabón")
  shelf_tag(Plan { products: [jabon], offers }, jabon, :centro, march(1), quantity)
}

test "a multibuy asks for the regular price only once the shopper takes enough" {
  pair = with_antes(offer("pair", bundle(2, 15_000)))
  offers = [pair, offer("quiet", :percent_off(5))]
  expect tag_with(offers, 1).is_offer and tag_with(offers, 1).regular_total is none
  expect tag_with(offers, 3).regular_total == 30_000
}

test "an offer that loses to a cheaper one doesn't put its regular price on the tag" {
  loud = with_antes(exclusive("loud", :percent_off(10)))
  expect tag_with([loud, offer("quiet", :percent_off(9))], 1).regular_total == 10_000
  expect tag_with([loud, offer("quiet", :percent_off(11))], 1).regular_total is none
}

test "a special price that's no lower than the list price isn't shown as an offer" {
  tag = tag_with([with_antes(offer("same", :special_price(10_000)))], 1)
  expect not tag.is_offer and tag.regular_total is none
}

test "of two offers that tie, the earlier kind is used, and then the first in the plan" {
  loud = with_antes(exclusive("loud", :percent_off(10)))
  (twin, coupon) = (offer("twin", :percent_off(10)), offer("coupon", :pesos_off(1000)))
  expect tag_with([coupon, loud], 1).regular_total == 10_000
  expect tag_with([loud, twin], 1).regular_total == 10_000
  expect tag_with([twin, loud], 1).regular_total is none
}

test "the saving is one amount for the offers used, and leaves out one that lost" {
  offers = [
    offer("special", :special_price(9000)),
    offer("fifth", :percent_off(20)),
    offer("coupon", :pesos_off(1000)),
    offer("pair", bundle(2, 11_000)),
    exclusive("loser", :percent_off(30)),
  ]
  expect tag_with(offers, 1).saving == 3800
  expect tag_with(offers, 3).saving == 12_800
}

test "an offer that takes nothing off gives no saving" {
  deal: Deal = each(:special_price(10_000), :pesos_off(0), bundle(2, 25_000), bundle(3, 100))
  expect tag_with([offer("idle", deal)], 2).saving is none
}

test "a saving is only given from a list price that has stood" {
  sale = offer("sale", :percent_off(10), first: 20, last: 25)
  for (raised, saving) in [(6, some(1200)), (7, none), (22, none)] {
    jabon = product("Jabón", changes: [(raised, 12_000)])
    tag = shelf_tag(Plan { products: [jabon], offers: [sale] }, jabon, :centro, march(22), 1)
    expect tag.sale.total == 10_800 and tag.saving == saving
  }
}

test "an earlier offer holds the saving back only in its own regions" {
  earlier = Offer { ..offer("earlier", :percent_off(5), first: -9, last: -1), regions: [:centro] }
  sale = offer("sale", :percent_off(10))
  expect tag_with([earlier, sale], 1).saving is none
  expect tag_with([Offer { ..earlier, regions: [:sureste] }, sale], 1).saving == 1000
}

test "a tag's saving is the list price of its units, less the model's cheapest total" {
  for seed in 0..plan_count {
    // On the first day of offers, both products have stood at $100.
    (plan, day) = (random_plan(seed), march(1))
    for item in plan.products {
      for basket in model_baskets(plan, item, :centro, day) {
        saved = 10_000 * basket.quantity - basket.total
        expect shelf_tag(plan, item, :centro, day, basket.quantity).saving
          == if saved > 0 { some(saved) } else { none }
      }
    }
  }
}
