import ./fixtures { bundle, exclusive, free_units, names, offer }

fn shelf_with(offers: [Offer]) -> Shelf { Shelf(10_000, 6000, offers) }

test "discounts go special price, percent, pesos and multibuy, however they were listed" {
  shelf = shelf_with([
    offer("3x2", free_units(3, 2)),
    offer("coupon", :pesos_off(1000)),
    offer("fifth", :percent_off(20)),
    offer("special", :special_price(9000)),
  ])
  expect names(shelf.sell(3).offers) == ["special", "fifth", "coupon", "3x2"]
  expect shelf.sell(1).total == 6200
  expect shelf.sell(3).total == 12_400
}

test "the larger percent goes first, where the other order would be a centavo off" {
  (tenth, quarter) = (offer("tenth", :percent_off(10)), offer("quarter", :percent_off(25)))
  expect Shelf(1005, 0, [tenth, quarter]).sell(1).total == 679
  expect Shelf(1005, 0, []).total_with([tenth, quarter], 1) == 678
}

test "of two offers that can't combine, the cheaper wins, and that depends on the quantity" {
  shelf = shelf_with([exclusive("3x2", free_units(3, 2)), offer("30%", :percent_off(30))])
  expect shelf.sell(2).total == 14_000
  expect shelf.sell(3).total == 20_000
  expect shelf.sell(4).total == 28_000
}

test "two small offers together can beat a larger one that stands alone" {
  small = [offer("fifth", :percent_off(20)), offer("coupon", :pesos_off(1500))]
  expect shelf_with(small + [exclusive("big", :percent_off(30))]).sell(1).total == 6500
  expect shelf_with(small + [exclusive("big", :percent_off(40))]).sell(1).total == 6000
}

test "either offer can refuse the other, by its kind or by name" {
  (fifth, coupon) = (offer("fifth", :percent_off(20)), offer("coupon", :pesos_off(1500)))
  expect shelf_with([Offer { ..fifth, stacks_with: [:multibuy] }, coupon]).sell(1).total == 8000
  expect shelf_with([Offer { ..fifth, stacks_with: [:pesos_off] }, coupon]).sell(1).total == 6500
  expect shelf_with([fifth, Offer { ..coupon, never_with: ["fifth"] }]).sell(1).total == 8000
}

test "two multibuys never combine" {
  shelf = shelf_with([offer("3x2", free_units(3, 2)), offer("2x1", free_units(2, 1))])
  expect names(shelf.sell(6).offers) == ["2x1"]
  expect shelf.sell(6).total == 30_000
}

test "a bundle isn't charged when its units already cost less" {
  shelf = shelf_with([offer("pair", bundle(2, 17_000)), offer("fifth", :percent_off(20))])
  expect shelf.sell(2).total == 16_000
}

test "sixty offers on one shelf are priced without trying every combination" {
  coupons = List.filled_by(40, i => offer("coupon {i}", :pesos_off(100)))
  loners = List.filled_by(20, i => exclusive("loner {i}", :pesos_off(90 + i)))
  expect shelf_with(coupons + loners).sell(1).total == 6000
}
