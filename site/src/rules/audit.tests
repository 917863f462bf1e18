import random
import ./deal { Deal, Kind }
import ./fixtures {
  bundle, free_units, march, names, offer, product, random_exceptions, runs_in_model, span,
}
import ./prices { lowest_price }
import ./remedy { keeping_apart, leaving_out, trimming }
import ./sweep { adds_loss }
import ./tag { shelf_tag }

test "losses are gathered under the offers that cause them" {
  fifth = Offer {
    ..offer("fifth", :percent_off(20), first: 8, last: 20),
    regions: [:centro, :sureste],
  }

  tiny = offer("tiny", :pesos_off(100), first: 9, last: 9)
  plan = Plan {
    products: [product("Jabón"), product("Talco")],
    offers: [offer("3x2", free_units(3, 2)), fifth, tiny],
  }

  [clash] = clashes(plan, span(1, 31)) else panic("there's one clash")
  expect names(clash.culprits) == ["fifth", "3x2"]
  expect clash.spans() == [span(8, 10)]
  expect clash.regions() == [:centro, :sureste] and clash.product_names() == ["Jabón"]
  expect clash.worst().span == span(9, 9) and clash.worst().sale.total == 15_800
  expect clashes(plan, span(11, 31)).is_empty()
}

// A colleague's file may have any text for an id.
test "different causes get different cards, whatever the offers' ids are" {
  offers = [
    offer("a", :percent_off(30), last: 2),
    offer("b", :percent_off(25), last: 2),
    offer("a+b", :percent_off(50), first: 4, last: 5),
    offer("", :percent_off(50), first: 7, last: 8),
  ]
  plan = Plan { products: [product("Jabón", changes: [(20, 5000)])], offers }
  expect clashes(plan, span(1, 31)).map(clash => names(clash.culprits))
    == [["a", "b"], ["a+b"], [""], []]
}

fn random_offer(edit rng: random.Rng, id: Int) -> Offer {
  deal: Deal = match rng.below(7) {
    0 => :special_price(7000 + rng.below(4000))
    1..=3 => :percent_off(1 + rng.below(35))
    4 => :pesos_off(rng.below(2500))
    5 => free_units(3 + rng.below(2), 2)
    else => bundle(2, 11_500 + rng.below(8000))
  }

  first = 1 + rng.below(4)
  Offer {
    ..offer("{id}", deal, first: first, last: first + rng.below(4)),
    skus: if rng.below(2) == 0 { ["Jabón"] } else { ["Jabón", "Talco"] },
    regions: Region.all.filter(_ => rng.below(4) > 0),
    stacks_with: Kind.all.filter(_ => rng.below(5) > 0),
    never_with: ["{rng.below(12)}"],
  }
}

// The first 200 have no exceptions.
const plan_count = 400

fn random_plan(seed: Int) -> Plan {
  var rng = random.new(seed)
  var offers = List.filled_by(5, id => random_offer(edit rng, id))
  if seed >= 200 {
    for edit it in offers {
      it.exceptions = random_exceptions(edit rng, ["Jabón", "Talco"], 0, 8)
    }
  }

  Plan { products: [product("Jabón", changes: [(4, 9190)]), product("Talco")], offers }
}

fn marked(plan: Plan) -> Set<(Text, Region, Int)> {
  var places = Set<(Text, Region, Int)>()
  for loss in clashes(plan, span(1, 8)).flat_map(clash => clash.losses) {
    for day in loss.span.first..=loss.span.last { places.add((loss.product.sku, loss.region, day)) }
  }

  places
}

test "the verdict counts each losing day and product once, and cards go by their first day" {
  for seed in 0..plan_count {
    plan = random_plan(seed)
    (found, places) = (clashes(plan, span(1, 8)), marked(plan))
    expect losing_days(found) == Set.of(places.map(place => place.2)).size
    expect losing_products(found) == Set.of(places.map(place => place.0)).size
    starts = found.map(clash => clash.spans()[0].first)
    expect starts == starts.sorted()
  }
}

test "another version of an offer is said to add a loss just if a new place is marked anywhere" {
  set_time_limit(120s)
  var added = 0
  for seed in 0..plan_count {
    (plan, version) = (random_plan(seed), random_plan(plan_count + seed).offers[seed % 5])
    known = marked(plan)
    is_worse = marked(plan.with_offers([version])).any(place => not known.has(place))
    expect adds_loss(plan, version, span(1, 8)) == is_worse
    if is_worse { added += 1 }
  }

  expect 40 < added < 360
}

test "a card's receipt is the sale that loses most on each unit" {
  for seed in 0..plan_count {
    for clash in clashes(random_plan(seed), span(1, 8)) {
      expect unit_margin(clash.worst()) == clash.losses.map(unit_margin).min()
    }
  }
}

// In twelfths of a centavo, since these baskets have from one to four units.
fn unit_margin(loss: Loss) -> Int {
  loss.sale.total * 12 / loss.sale.quantity - loss.product.cost * 12
}

test "a remedy takes its card away, and never makes a safe day lose money" {
  for seed in 0..plan_count {
    plan = random_plan(seed)
    before = marked(plan)
    for clash in clashes(plan, span(1, 8)) {
      for proposed in [
        trimming(clash.culprits, march(1)),
        keeping_apart(clash.culprits, march(1)),
      ] {
        var chosen = copy proposed else continue
        chosen.hand_over_on(march(seed % 8))
        mended = chosen.applied(plan)
        expect not clashes(mended, span(1, 8)).any(it => it.id == clash.id)
        expect marked(mended).all(place => before.has(place))
      }
    }
  }
}

test "leaving out takes the chosen offer off a card's losses from today on, and changes no other price" {
  set_time_limit(120s)
  for seed in 0..plan_count {
    (plan, today) = (random_plan(seed), march(1 + seed % 5))
    for clash in clashes(plan, span(1, 8)) {
      proposed = leaving_out(clash, today)
      expect (proposed is none) == (losing_spans([clash]).all(it => it.last < today))
      var chosen = copy proposed else continue
      giver = seed % clash.culprits.size
      chosen.give_way(giver)
      mended = chosen.applied(plan)
      expect not clashes(mended, span(1, 8)).any(it => it.id == clash.id and it.is_ahead(today))
      for item in plan.products {
        for region in Region.all {
          for day in march(1)..=march(8) {
            is_given_up = day >= today
              and clash.losses.any(
                it => it.product == item and it.region == region and it.span.has(day)
              )
            (before, after) = (plan.shelf(item, region, day), mended.shelf(item, region, day))
            expect names(after.offers) == names(before.offers)
              .filter(it => not is_given_up or it != clash.culprits[giver].name)
            expect is_given_up
              or [1, 2, 3, 4].all(units => after.sell(units).total == before.sell(units).total)
          }
        }
      }
    }
  }
}

// The rest of this file is a slow model, written from the rules, that shares no code with the till.
fn model_allows(offers: [Offer]) -> Bool {
  offers.count(it => it.deal is :free_units(_) | :bundle(_)) <= 1
    and offers.all(
      a => offers.all(
        b => a.id == b.id or (a.stacks_with.has(b.deal.kind()) and not a.never_with.has(b.id))
      )
    )
}

fn model_total(list_price: Int, deals: [Deal], quantity: Int) -> Int {
  var unit = list_price, percents = List<Int>(), off = 0
  for deal in deals {
    if deal is :special_price(price) { unit = min(unit, price) }
    if deal is :percent_off(percent) { percents.push(percent) }
    if deal is :pesos_off(amount) { off += amount }
  }

  for percent in percents.sorted().reversed() { unit -= (unit * percent + 50) / 100 }
  unit = max(unit - off, 0)

  var total = 0
  for scanned in 1..=quantity {
    total += unit
    for deal in deals {
      if deal is :free_units(group) and scanned % group.size == 0 {
        total -= (group.size - group.paid) * unit
      }

      if deal is :bundle(group) and scanned % group.size == 0 {
        total -= max(group.size * unit - group.price, 0)
      }
    }
  }

  total
}

fn model_cheapest(list_price: Int, running: [Offer], quantity: Int) -> Int {
  var subsets: List<List<Offer>> = [[]]
  for next in running { subsets.append(subsets.map(subset => subset + [next])) }
  totals = subsets
    .filter(it => model_allows(it))
    .map(it => model_total(list_price, it.map(used => used.deal), quantity))
  totals.min() else panic("using no offer is allowed")
}

test "prices and losses match those from trying every combination on every day" {
  set_time_limit(120s)
  for seed in 0..plan_count {
    plan = random_plan(seed)
    losses = clashes(plan, span(1, 8)).flat_map(clash => clash.losses)
    for item in plan.products {
      for region in Region.all {
        for day in march(1)..=march(8) {
          is_marked =
            losses.any(it => it.product == item and it.region == region and it.span.has(day))
          expect is_marked == loses_in_model(plan, item, region, day)
        }
      }
    }
  }
}

test "a tag's saving is the list price of its units, less the model's cheapest total" {
  for seed in 0..plan_count {
    // On the first day of offers, both products have stood at $100.
    (plan, day) = (random_plan(seed), march(1))
    for item in plan.products {
      running = plan.offers.filter(it => runs_in_model(it, item.sku, :centro, day))
      for quantity in 1..=9 {
        saved = 10_000 * quantity - model_cheapest(10_000, running, quantity)
        expect shelf_tag(plan, item, :centro, day, quantity).saving
          == if saved > 0 { some(saved) } else { none }
      }
    }
  }
}

// It also checks the till's total for each basket, and that none beats the price in its lane.
fn loses_in_model(plan: Plan, item: Product, region: Region, day: Int) -> Bool {
  list_price = if item.sku == "Jabón" and day >= march(4) { 9190 } else { 10_000 }
  running = plan.offers.filter(it => runs_in_model(it, item.sku, region, day))
  lowest = lowest_price(plan, item, [region], day).sale
  lowest_anywhere = lowest_price(plan, item, Region.all, day).sale
  var loses = false
  for quantity in 1..=9 {
    total = model_cheapest(list_price, running, quantity)
    expect plan.shelf(item, region, day).sell(quantity).total == total
    expect lowest.total * quantity <= total * lowest.quantity
    expect lowest_anywhere.total * quantity <= total * lowest_anywhere.quantity
    loses = loses or total < 6000 * quantity
  }

  loses
}
