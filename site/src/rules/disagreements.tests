import ./fixtures { except, exception, offer, product, refusing, with_antes }

const mine = except(offer("A", :percent_off(5)), [exception(2, 3, skus: ["Jabón", "Talco"])])

test "each change to an offer is named, and no other" {
  changes: List<(Offer, Difference)> = [
    (Offer { ..mine, owner: "Beto" }, :owner),
    (Offer { ..mine, skus: ["Jabón", "Talco"] }, :products),
    (Offer { ..mine, regions: [:centro] }, :regions),
    (Offer { ..mine, stacks_with: [] }, :combining),
    (refusing(mine, "B"), :combining),
    (with_antes(mine), :antes),
    (except(mine, []), :exceptions),
    (except(mine, [exception(2, 3, skus: ["Jabón"])]), :exceptions),
    (except(mine, [exception(2, 4, skus: ["Jabón", "Talco"])]), :exceptions),
    (except(mine, [exception(2, 3, skus: ["Jabón", "Talco"], regions: [:centro])]), :exceptions),
  ]
  for (theirs, named) in changes {
    expect offer_differences(mine, theirs) == [named] and offer_differences(theirs, mine) == [named]
  }
}

test "lists that were only ticked in another order aren't said to differ" {
  theirs = Offer {
    ..mine,
    regions: mine.regions.reversed(),
    stacks_with: mine.stacks_with.reversed(),
    exceptions: [exception(2, 3, skus: ["Talco", "Jabón"])],
  }

  expect offer_differences(mine, theirs).is_empty()
}

test "a product's name and category are named" {
  jabon = product("Jabón")
  expect product_differences(jabon, Product { ..jabon, name: "Jabón neutro", category: :baby })
    == [:name("Jabón", "Jabón neutro"), :category]
}
