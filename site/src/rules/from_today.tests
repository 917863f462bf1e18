import ./fixtures { march, offer, product, refusing }
import ./money { Centavos }

// Soap has been $90 since 19 February, and goes to $95 on 10 March.
fn saved_as(changes: List<(Int, Centavos)>) -> Product? {
  plan = Plan { products: [product("soap", changes: [(-9, 9000), (10, 9500)])] }
  edited = Product { ..product("soap", changes: changes), cost: 7000 }
  FromToday.new_price(edited).applied(plan, march(1))?.products[0]
}

test "a new amount starts today, and the rest of the form is kept" {
  expect saved_as([(each(-9, 1), 20_000), (12, 9600)])
    == Product { ..product("soap", changes: [(-9, 9000), (1, 20_000), (12, 9600)]), cost: 7000 }
}

test "there's no such choice if the form corrects the past in another way too" {
  expect saved_as([(-8, 20_000)]) is none
  expect saved_as([(-20, 8000), (-9, 20_000)]) is none
  expect saved_as([(-9, 20_000), (1, 15_000)]) is none
  expect saved_as([(1, 9000)]) is none
  expect saved_as([]) is none
}

test "an offer can end yesterday only if it ran then and runs today, and is still refused by name" {
  (first, last) = each((0, 1), (-5, 9), (1, 9), (-5, 0))
  other = refusing(offer("B", :percent_off(5)), "A")
  plan = Plan {
    products: [product("soap")],
    offers: [offer("A", :percent_off(5), first: first, last: last), other],
  }

  ended = FromToday.end_offer("A").applied(plan, march(1))
  if first == 1 or last == 0 {
    expect ended is none
  } else {
    expect ended
      == Plan { ..plan, offers: [offer("A", :percent_off(5), first: first, last: 0), other] }
  }
}
