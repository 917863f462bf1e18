// A slow model of the record, written from its definition, and plans whose past is easy to disturb.
import random
import ./days { Span }
import ./fixtures { march, offer, product, random_exceptions, runs_in_model, span }
import ./offer as offers { Offer, Region }
import ./plan { Plan }
import ./product as products { ListPrice, Product }

// An offer that ran on a product in a region, or else a product's list price.
pub data Fact { name: Text, day: Int, detail: Text }

// What's in just one of the two records, for the products that both plans have. Today is 1 March.
pub fn changed_facts(before: Plan, after: Plan) -> List<Fact> {
  (was, now) = (facts(before, after), facts(after, before))
  was.filter(it => not now.has(it)) + now.filter(it => not was.has(it))
}

fn facts(plan: Plan, other: Plan) -> List<Fact> {
  var found = List<Fact>()
  for item in plan.products.filter(it => other.products.any(kept => kept.sku == it.sku)) {
    for day in march(-6)..march(1) {
      if item.prices.filter(it => it.from <= day).last() is some(price) {
        found.push(Fact { name: item.sku, day, detail: "{price.amount}" })
      }

      for ran in plan.offers {
        for region in Region.all.filter(it => runs_in_model(ran, item.sku, it, day)) {
          found.push(Fact { name: ran.id, day, detail: "{item.sku} {region.name}" })
        }
      }
    }
  }

  found
}

pub fn random_span(edit rng: random.Rng) -> Span {
  first = rng.below(7) - 3
  span(first, first + rng.below(5))
}

pub fn random_offer(edit rng: random.Rng, name: Str) -> Offer {
  Offer {
    ..offer(name, :percent_off(5)),
    span: random_span(edit rng),
    skus: match rng.below(4) {
      0 => ["TALC"]
      1 => ["SOAP", "TALC"]
      else => ["SOAP"]
    },
    regions: Region.all[rng.below(4) / 3..].list(),
  }
}

pub fn with_random_exceptions(edit rng: random.Rng, plain: Offer) -> Offer {
  Offer { ..plain, exceptions: random_exceptions(edit rng, ["SOAP", "TALC"], -4, 3) }
}

pub fn random_product(edit rng: random.Rng, sku: Str) -> Product {
  days = [-4, -1, 0, 1].filter(_ => rng.below(3) == 0) + [3]
  prices = days.map(day => ListPrice { from: march(day), amount: 10_000 + 1000 * rng.below(2) })
  Product { ..product(sku), prices }
}

pub fn random_plan(edit rng: random.Rng) -> Plan {
  Plan {
    products: ["SOAP", "TALC"].map(sku => random_product(edit rng, sku)),
    offers: ["A", "B"].map(name => random_offer(edit rng, name)),
  }
}
