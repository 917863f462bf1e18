import random
import ./fixtures { except, exception, march, offer, product, span }
import ./record_model {
  changed_facts, random_offer, random_plan, random_product, with_random_exceptions,
}

const running = offer("A", :percent_off(10), first: -5, last: 5)
const start = Plan { products: [product("Jabón")], offers: [running] }

fn days_changed(after: Plan) -> List<(Text, List<Span>)> {
  rewrites(start, after, march(1)).map(it => (it.name, it.spans))
}

test "today isn't past yet, and yesterday is" {
  expect days_changed(start.with_offers([Offer { ..running, span: span(-5, 0) }])) == []
  expect days_changed(start.with_offers([Offer { ..running, span: span(-4, -1) }]))
    == [("A", [span(-5, -5), span(0, 0)])]
  expect days_changed(Plan { ..start, products: [product("Jabón", changes: [(1, 9000)])] }) == []
  expect days_changed(Plan { ..start, products: [product("Jabón", changes: [(0, 9000)])] })
    == [("Jabón", [span(0, 0)])]
}

test "the record has no names, discounts or costs, and a price that's listed again isn't a change" {
  other = Offer { ..running, name: "B", deal: :pesos_off(500), stacks_with: [] }
  jabon = Product { ..product("Jabón", changes: [(-3, 10_000)]), name: "Jabón neutro", cost: 100 }
  expect days_changed(Plan { products: [jabon], offers: [other], standing_days: 1 }) == []
}

test "a new product brings its past, even on an offer that has run" {
  both = Offer { ..running, skus: ["Talco", "Jabón"] }
  expect days_changed(Plan { products: [product("Talco"), product("Jabón")], offers: [both] }) == []
}

test "an exception changes just the past days on which the offer ran where it says" {
  expect days_changed(start.with_offers([except(running, [exception(-1, 3)])]))
    == [("A", [span(-1, 0)])]
  harmless = [exception(1, 3), exception(-9, -6), exception(-5, 0, skus: ["Talco"])]
  expect days_changed(start.with_offers([except(running, harmless)])) == []
}

test "the calendar's first day has no past" {
  expect rewrites(start, Plan { ..start, offers: [] }, first_day) == []
}

test "what's named is just what differs in a day-by-day model" {
  for seed in 0..1000 {
    var rng = random.new(seed)
    var before = random_plan(edit rng)
    has_exceptions = seed >= 500
    if has_exceptions {
      before.offers = before.offers.map(it => with_random_exceptions(edit rng, it))
    }

    var after = copy before
    if has_exceptions {
      after.offers[0] = with_random_exceptions(edit rng, after.offers[0])
    }

    for _ in 0..=rng.below(2) {
      (sku, id) = (["SOAP", "TALC", "OIL"][rng.below(3)], ["A", "B", "C"][rng.below(3)])
      match rng.below(6) {
        0 => after.remove_offer(id)
        1 => after.remove_product(sku)
        2 => after.put_product(random_product(edit rng, sku))
        else => after.put_offer(random_offer(edit rng, id))
      }
    }

    var named = List<(Text, Int)>()
    for found in rewrites(before, after, march(1)) {
      for days in found.spans {
        for day in days.first..=days.last { named.push((found.name, day)) }
      }
    }

    changed = Set.of(changed_facts(before, after).map(it => (it.name, it.day)))
    expect named.size == changed.size and named.all(it => changed.has(it))
  }
}
