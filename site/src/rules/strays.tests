import ./fixtures { except, exception, offer, product }

test "a change adds a stray if it names a missing product anew, on an offer or an exception" {
  sound = Plan { products: [product("Jabón")], offers: [offer("A", :percent_off(5))] }
  damaged = sound.with_offers([
    each(Offer { ..sound.offers[0], skus: ["Jabón", "Talco"] }, except(sound.offers[0], [
      exception(1, 2, skus: ["Talco"]),
    ])),
  ])
  expect has_strays(damaged) and not has_strays(sound)
  expect adds_strays(sound, damaged) and adds_strays(sound, Plan { ..sound, products: [] })
  expect not adds_strays(damaged, damaged) and not adds_strays(damaged, sound)
  expect without_strays(damaged.offers[0], damaged) == sound.offers[0]
}
