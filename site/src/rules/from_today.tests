import random
import ./fixtures { march, offer, product, refusing, runs_in_model }
import ./money { Centavos }
import ./record_model { changed_facts, random_offer, random_plan, with_random_exceptions }

// Jabón has been $90 since 19 February, and goes to $95 on 10 March.
fn saved_as(changes: List<(Int, Centavos)>) -> Product? {
  plan = Plan { products: [product("Jabón", changes: [(-9, 9000), (10, 9500)])] }
  edited = Product { ..product("Jabón", changes: changes), cost: 7000 }
  FromToday.new_price(edited).applied(plan, march(1))?.products[0]
}

test "a new amount starts today, and the rest of the form is kept" {
  expect saved_as([(each(-9, 1), 20_000), (12, 9600)])
    == Product { ..product("Jabón", changes: [(-9, 9000), (1, 20_000), (12, 9600)]), cost: 7000 }
}

test "there's no such choice if the form corrects the past in another way too" {
  expect saved_as([(-8, 20_000)]) is none
  expect saved_as([(-20, 8000), (-9, 20_000)]) is none
  expect saved_as([(-9, 20_000), (1, 15_000)]) is none
  expect saved_as([(1, 9000)]) is none
  expect saved_as([]) is none
}

test "an offer can end yesterday only if it ran then and runs today, and is still refused by name" {
  (first, last) = each((0, 1), (-5, 9), (1, 9), (-5, 0))
  other = refusing(offer("B", :percent_off(5)), "A")
  plan = Plan {
    products: [product("Jabón")],
    offers: [offer("A", :percent_off(5), first: first, last: last), other],
  }

  ended = FromToday.end_offer("A").applied(plan, march(1))
  if first == 1 or last == 0 {
    expect ended is none
  } else {
    expect ended
      == Plan { ..plan, offers: [offer("A", :percent_off(5), first: first, last: 0), other] }
  }
}

test "new products and regions can start today, unless the rest of the form changes the record" {
  var taken = 0
  for seed in 0..1000 {
    var rng = random.new(seed)
    var plan = random_plan(edit rng)
    saved = with_random_exceptions(edit rng, plan.offers[0])
    plan.put_offer(saved)
    drawn = with_random_exceptions(edit rng, random_offer(edit rng, "A"))
    rest = Offer {
      ..saved,
      span: if rng.below(4) == 0 { drawn.span } else { saved.span },
      exceptions: if rng.below(4) == 0 { drawn.exceptions } else { saved.exceptions },
    }

    edited = Offer { ..rest, skus: drawn.skus, regions: Region.all.filter(_ => rng.below(4) > 0) }
    changed = FromToday.change_offer(edited).applied(plan, march(1))
    is_running = saved.span.first < march(1) <= saved.span.last
    expect (changed is not none)
      == (is_running and changed_facts(plan, plan.with_offers([rest])) == [])

    after = changed else continue
    taken += 1
    expect changed_facts(plan, after) == []
    for day in march(1)..march(10) {
      for sku in ["SOAP", "TALC"] {
        expect Region.all.filter(it => runs_in_model(after.offers[0], sku, it, day))
          == Region.all.filter(it => runs_in_model(edited, sku, it, day))
      }
    }
  }

  expect taken > 100
}
