// Plans on 1–8 March whose offers often lose money together, for the tests of prices and remedies.
import random
import ./audit { clashes }
import ./days { Day }
import ./deal { Deal, Kind }
import ./fixtures { bundle, free_units, march, offer, product, random_exceptions, span }
import ./offer as offers { Offer, Region }
import ./plan { Plan }
import ./product as products { Product }

// The first 200 have no exceptions.
pub const plan_count = 400

pub fn random_plan(seed: Int) -> Plan {
  var rng = random.new(seed)
  var offers = List.filled_by(5, id => random_offer(edit rng, id))
  if seed >= 200 {
    for edit it in offers {
      it.exceptions = random_exceptions(edit rng, ["Jabón", "Talco"], 0, 8)
    }
  }

  Plan { products: [product("Jabón", changes: [(4, 9190)]), product("Talco")], offers }
}

fn random_offer(edit rng: random.Rng, id: Int) -> Offer {
  deal: Deal = match rng.below(7) {
    0 => :special_price(7000 + rng.below(4000))
    1..=3 => :percent_off(1 + rng.below(35))
    4 => :pesos_off(rng.below(2500))
    5 => free_units(3 + rng.below(2), 2)
    else => bundle(2, 11_500 + rng.below(8000))
  }

  first = 1 + rng.below(4)
  Offer {
    ..offer("{id}", deal, first: first, last: first + rng.below(4)),
    skus: if rng.below(2) == 0 { ["Jabón"] } else { ["Jabón", "Talco"] },
    regions: Region.all.filter(_ => rng.below(4) > 0),
    stacks_with: Kind.all.filter(_ => rng.below(5) > 0),
    never_with: ["{rng.below(12)}"],
  }
}

// Each product, in each region, on each of the eight days.
pub fn places_of(plan: Plan) -> List<(Product, Region, Day)> {
  var places = List<(Product, Region, Day)>()
  for item in plan.products {
    for region in Region.all {
      for number in 1..=8 { places.push((item, region, march(number))) }
    }
  }

  places
}

// The SKUs, regions and days that are on a card.
pub fn marked(plan: Plan) -> Set<(Text, Region, Int)> {
  var places = Set<(Text, Region, Int)>()
  for loss in clashes(plan, span(1, 8)).flat_map(clash => clash.losses) {
    for day in loss.span.first..=loss.span.last { places.add((loss.product.sku, loss.region, day)) }
  }

  places
}
