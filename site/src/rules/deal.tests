const three_for_two = Deal.free_units(FreeUnits { size: 3, paid: 2 })
const two_for_99 = Deal.bundle(Bundle { size: 2, price: 9900 })

test "a percent is rounded to the nearest centavo, and a half goes to the shopper" {
  expect Deal.percent_off(15).unit_price(4990) == 4241  // Exactly 42.415.
  expect Deal.percent_off(15).unit_price(4989) == 4241  // Exactly 42.4065.
  expect Deal.percent_off(15).unit_price(4991) == 4242  // Exactly 42.4235.
  expect Deal.percent_off(100).unit_price(4990) == 0
}

test "no deal raises a price or takes it below zero" {
  expect Deal.special_price(3900).unit_price(4990) == 3900
  expect Deal.special_price(5900).unit_price(4990) == 4990
  expect Deal.pesos_off(1000).unit_price(4990) == 3990
  expect Deal.pesos_off(6000).unit_price(4990) == 0
}

test "units left over from a multibuy pay in full" {
  expect three_for_two.charge(6000, 2) == 12_000
  expect three_for_two.charge(6000, 3) == 12_000
  expect three_for_two.charge(6000, 7) == 30_000
  expect two_for_99.charge(6000, 1) == 6000
  expect two_for_99.charge(6000, 5) == 25_800
}

test "a headline reads as a poster would" {
  expect three_for_two.headline() == "3×2"
  expect two_for_99.headline() == "2 for $99"
  expect Deal.special_price(3990).headline() == "Now $39.90"
}
