import ./fixtures { offer, product }

test "nothing refers to a deleted product, or to an offer that went with it" {
  both = Offer { ..offer("both", :percent_off(5)), skus: ["soap", "talc"], never_with: ["only"] }
  var plan = Plan {
    products: [product("soap"), product("talc")],
    offers: [offer("only", :percent_off(5)), both],
  }

  plan.remove_product("soap")
  expect plan == Plan {
    products: [product("talc")],
    offers: [Offer { ..both, skus: ["talc"], never_with: [] }],
  }
}
