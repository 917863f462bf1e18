import random
import ./fixtures {
  except, exception, march, offer, product, random_exceptions, runs_in_model, span, with_antes,
}
import ./regular { regular_price }
import ./tag { shelf_tag }

test "only an offer that asks for the regular price is warned that it's too new" {
  quiet = offer("quiet", :percent_off(5))
  loud = Offer { ..offer("loud", :percent_off(5)), shows_regular_price: true, regions: [:centro] }
  plan = Plan { products: [product("Jabón", changes: [(4, 11_000)])], offers: [quiet, loud] }
  [early] = early_offers(plan, span(1, 31)) else panic("there's one warning")
  expect early.offer.name == "loud"
  expect early.tags.map(tag => (tag.region, tag.day)) == [(:centro, march(4))]
}

// An offer on Jabón and Talco, after one that stops the count for one product in one region.
fn warnings_after(sku: Str, region: Region) -> List<EarlyOffer> {
  earlier = Offer { ..offer("earlier", :percent_off(5)), skus: [sku], regions: [region] }
  loud = Offer { ..offer("loud", :percent_off(5), first: 15, last: 20), skus: ["Jabón", "Talco"] }
  plan = Plan {
    products: [product("Jabón"), product("Talco")],
    offers: [earlier, with_antes(loud)],
  }

  early_offers(plan, span(1, 31))
}

test "a warning is new if it has moved to another product or region" {
  before = warnings_after("Jabón", :centro)
  expect newly_early(before, before).is_empty() and newly_early(before, []).is_empty()
  expect newly_early([], before) == before
  expect newly_early(before, warnings_after("Talco", :centro)).size == 1
  expect newly_early(before, warnings_after("Jabón", :sureste)).size == 1
}

test "an offer that's warned of its first days can still lose a later regular price" {
  month = except(with_antes(offer("month", :percent_off(5), last: 31)), [exception(5, 20)])
  plan = Plan { products: [product("Jabón", changes: [(-3, 9000)])], offers: [month] }
  before = early_offers(plan, span(1, 31))
  expect before[0].tags.all(tag => (tag.day, tag.last) == (march(1), march(4)))
  after = plan.with_offers([offer("other", :percent_off(5), first: 10, last: 11)])
  expect newly_early(before, early_offers(after, span(1, 31))).size == 1
}

fn random_plan(edit rng: random.Rng) -> Plan {
  offers = ["A", "B", "C"].map(name => {
    first = 1 + rng.below(12)
    plain = offer(name, :percent_off(5), first: first, last: first + rng.below(12))
    except(with_antes(plain), random_exceptions(edit rng, ["Jabón", "Talco"], 0, 16))
  })

  jabon = product("Jabón", changes: [(rng.below(30) - 5, 9000)])
  Plan { products: [jabon], offers, standing_days: 1 + rng.below(3) }
}

// The README's rule for "Antes", a day at a time.
fn is_regular_in_model(plan: Plan, region: Region, day: Int) -> Bool {
  var start = day
  while is_on_offer(plan, region, start) and is_on_offer(plan, region, start - 1) { start -= 1 }
  for earlier in start - plan.standing_days..=day {
    if earlier < start and is_on_offer(plan, region, earlier) { return false }
    if plan.products[0].price_on(earlier) != plan.products[0].price_on(day) { return false }
  }

  true
}

fn is_on_offer(plan: Plan, region: Region, day: Int) -> Bool {
  plan.offers.any(it => runs_in_model(it, "Jabón", region, day))
}

fn early_in_model(plan: Plan) -> List<(Text, Region, Int)> {
  var found = List<(Text, Region, Int)>()
  for region in Region.all {
    for day in march(1)..=march(25) {
      is_allowed = is_regular_in_model(plan, region, day)
      expect (regular_price(plan, plan.products[0], region, day) is not none) == is_allowed
      for it in plan.offers {
        if runs_in_model(it, "Jabón", region, day) and not is_allowed {
          found.push((it.id, region, day))
        }
      }
    }
  }

  found
}

test "with exceptions, regular prices and warnings match a day-by-day model" {
  for seed in 0..300 {
    var rng = random.new(seed)
    plan = random_plan(edit rng)
    var warned = List<(Text, Region, Int)>()
    for early in early_offers(plan, span(1, 25)) {
      for tag in early.tags {
        for day in tag.day..=tag.last { warned.push((early.offer.id, tag.region, day)) }
      }
    }

    expected = early_in_model(plan)
    expect warned.size == expected.size and expected.all(it => warned.has(it))
  }
}

test "a tag gives a saving on just the days on offer whose price the model calls regular" {
  for seed in 0..100 {
    var rng = random.new(seed)
    plan = random_plan(edit rng)
    for region in Region.all {
      for day in march(1)..=march(25) {
        expect (shelf_tag(plan, plan.products[0], region, day, 1).saving is not none)
          == (is_on_offer(plan, region, day) and is_regular_in_model(plan, region, day))
      }
    }
  }
}

test "a change of exceptions is said to harm just the offers that get a new day with no “Antes”" {
  for seed in 0..300 {
    var rng = random.new(seed)
    before = random_plan(edit rng)
    after =
      before.with_offers([except(before.offers[0], random_exceptions(edit rng, ["Jabón"], 0, 16))])
    known = early_in_model(before)
    expected = Set.of(early_in_model(after).filter(it => not known.has(it)).map(it => it.0))
    harmed = newly_early(early_offers(before, span(1, 25)), early_offers(after, span(1, 25)))
    expect harmed.size == expected.size and harmed.all(it => expected.has(it.offer.id))
  }
}
