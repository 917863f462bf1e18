import ./fixtures { free_units, names, offer, product, span }
import ./price_model { model_baskets }
import ./random_plans { marked, places_of, plan_count, random_plan }

test "losses are gathered under the offers that cause them" {
  fifth = Offer {
    ..offer("fifth", :percent_off(20), first: 8, last: 20),
    regions: [:centro, :sureste],
  }

  tiny = offer("tiny", :pesos_off(100), first: 9, last: 9)
  plan = Plan {
    products: [product("Jabón"), product("Talco")],
    offers: [offer("3x2", free_units(3, 2)), fifth, tiny],
  }

  [clash] = clashes(plan, span(1, 31)) else panic("there's one clash")
  expect names(clash.culprits) == ["fifth", "3x2"]
  expect clash.spans() == [span(8, 10)]
  expect clash.regions() == [:centro, :sureste] and clash.product_names() == ["Jabón"]
  expect clash.worst().span == span(9, 9) and clash.worst().sale.total == 15_800
  expect clashes(plan, span(11, 31)).is_empty()
}

// A colleague's file may have any text for an id.
test "different causes get different cards, whatever the offers' ids are" {
  offers = [
    offer("a", :percent_off(30), last: 2),
    offer("b", :percent_off(25), last: 2),
    offer("a+b", :percent_off(50), first: 4, last: 5),
    offer("", :percent_off(50), first: 7, last: 8),
  ]
  plan = Plan { products: [product("Jabón", changes: [(20, 5000)])], offers }
  expect clashes(plan, span(1, 31)).map(clash => names(clash.culprits))
    == [["a", "b"], ["a+b"], [""], []]
}

test "the verdict counts each losing day and product once, and cards go by their first day" {
  for seed in 0..plan_count {
    plan = random_plan(seed)
    (found, places) = (clashes(plan, span(1, 8)), marked(plan))
    expect losing_days(found) == Set.of(places.map(place => place.2)).size
    expect losing_products(found) == Set.of(places.map(place => place.0)).size
    starts = found.map(clash => clash.spans()[0].first)
    expect starts == starts.sorted()
  }
}

test "a card's receipt is the sale that loses most on each unit" {
  for seed in 0..plan_count {
    for clash in clashes(random_plan(seed), span(1, 8)) {
      expect unit_margin(clash.worst()) == clash.losses.map(unit_margin).min()
    }
  }
}

// In twelfths of a centavo, since these baskets have from one to four units.
fn unit_margin(loss: Loss) -> Int {
  loss.sale.total * 12 / loss.sale.quantity - loss.product.cost * 12
}

test "the losses are those from trying every combination on every day" {
  set_time_limit(120s)
  for seed in 0..plan_count {
    plan = random_plan(seed)
    losses = clashes(plan, span(1, 8)).flat_map(clash => clash.losses)
    for (item, region, day) in places_of(plan) {
      is_marked = losses.any(it => it.product == item and it.region == region and it.span.has(day))
      expect is_marked
        == model_baskets(plan, item, region, day).any(it => it.total < 6000 * it.quantity)
    }
  }
}
