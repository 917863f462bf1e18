import ./fixtures { except, exception, offer, product }

test "nothing refers to a deleted product, or to an offer that went with it" {
  both = Offer { ..offer("both", :percent_off(5)), skus: ["Jabón", "Talco"], never_with: ["only"] }
  var plan = Plan {
    products: [product("Jabón"), product("Talco")],
    offers: [offer("only", :percent_off(5)), both],
  }

  plan.remove_product("Jabón")
  expect plan == Plan {
    products: [product("Talco")],
    offers: [Offer { ..both, skus: ["Talco"], never_with: [] }],
  }
}

test "a deleted product comes off every exception, and one that named only it goes" {
  exceptions = [
    exception(1, 2, skus: ["Jabón"]),
    exception(3, 4, skus: ["Jabón", "Talco"]),
    exception(5, 6),
  ]
  on_talco = except(Offer { ..offer("A", :percent_off(5)), skus: ["Talco"] }, exceptions)
  var plan = Plan { products: [product("Jabón"), product("Talco")], offers: [on_talco] }
  plan.remove_product("Jabón")
  expect plan.offers == [except(on_talco, [exception(3, 4, skus: ["Talco"]), exception(5, 6)])]
}
