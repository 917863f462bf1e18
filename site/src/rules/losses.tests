import ./fixtures { bundle, free_units, names, offer }

test "selling at cost isn't a loss, and a centavo less is" {
  expect sales_below_cost(Shelf(10_000, 6000, [offer("a", :pesos_off(4000))])).is_empty()
  expect sales_below_cost(Shelf(10_000, 6000, [offer("a", :pesos_off(4001))])).size == 1
}

test "a multibuy that loses a centavo over its whole group is found" {
  sales = sales_below_cost(Shelf(10_000, 6000, [offer("seven", bundle(7, 41_999))]))
  expect sales.map(sale => (sale.quantity, sale.margin())) == [(7, -1)]
}

test "an offer that only deepens a loss isn't blamed for it" {
  offers = [
    offer("tiny", :pesos_off(100)), offer("fifth", :percent_off(20)),
    offer("3x2", free_units(3, 2)),
  ]
  shelf = Shelf(10_000, 6000, offers)
  expect names(culprits(shelf, shelf.sell(3))) == ["fifth", "3x2"]
}

test "where either of two offers would tip the sale, the deeper is blamed" {
  offers = [
    offer("coupon", :pesos_off(1500)), offer("fifth", :percent_off(20)),
    offer("3x2", free_units(3, 2)),
  ]
  shelf = Shelf(10_000, 6000, offers)
  expect names(culprits(shelf, shelf.sell(3))) == ["fifth", "3x2"]
}

test "no offer is blamed for a list price that's below cost" {
  shelf = Shelf(5000, 6000, [offer("fifth", :percent_off(20))])
  expect culprits(shelf, shelf.sell(1)).is_empty()
}
