import ./fixtures { except, exception, offer, product }

test "nothing refers to a deleted product, or to an offer that went with it" {
  both = Offer { ..offer("both", :percent_off(5)), skus: ["soap", "talc"], never_with: ["only"] }
  var plan = Plan {
    products: [product("soap"), product("talc")],
    offers: [offer("only", :percent_off(5)), both],
  }

  plan.remove_product("soap")
  expect plan == Plan {
    products: [product("talc")],
    offers: [Offer { ..both, skus: ["talc"], never_with: [] }],
  }
}

test "a deleted product comes off every exception, and one that named only it goes" {
  exceptions = [
    exception(1, 2, skus: ["soap"]),
    exception(3, 4, skus: ["soap", "talc"]),
    exception(5, 6),
  ]
  talcs = except(Offer { ..offer("A", :percent_off(5)), skus: ["talc"] }, exceptions)
  var plan = Plan { products: [product("soap"), product("talc")], offers: [talcs] }
  plan.remove_product("soap")
  expect plan.offers == [except(talcs, [exception(3, 4, skus: ["talc"]), exception(5, 6)])]
}

test "a change adds a stray if it names a missing product anew, on an offer or an exception" {
  sound = Plan { products: [product("soap")], offers: [offer("A", :percent_off(5))] }
  damaged = sound.with_offers([
    each(Offer { ..sound.offers[0], skus: ["soap", "talc"] }, except(sound.offers[0], [
      exception(1, 2, skus: ["talc"]),
    ])),
  ])
  expect adds_strays(sound, damaged) and adds_strays(sound, Plan { ..sound, products: [] })
  expect not adds_strays(damaged, damaged) and not adds_strays(damaged, sound)
  expect damaged.without_strays(damaged.offers[0]) == sound.offers[0]
}
