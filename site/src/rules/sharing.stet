// Reads a colleague's plan, and puts it together with one's own.
import json
import ./offer { Offer }
import ./plan { Plan }
import ./strays { has_strays }

// Returns none unless the text is a plan whose SKUs and ids are distinct.
pub fn read_plan(text: Str) -> Plan? {
  claim if result is some(plan) { plan.has_distinct_keys() }

  plan = try json.try_decode<Plan>(text)
  skus = Set.of(plan.products.map(product => product.sku))
  ids = Set.of(plan.offers.map(offer => offer.id))
  if skus.size < plan.products.size or ids.size < plan.offers.size { none } else { plan }
}

// A file also has to have products, and all that's needed to price each of its offers.
pub fn read_plan_file(text: Str) -> Plan? {
  claim if result is some(plan) { plan.has_distinct_keys() }

  plan = try read_plan(text)
  if plan.products.is_empty() or has_strays(plan) { return none }
  if plan.offers.any(it => it.regions.is_empty() or it.skus.is_empty()) { none } else { plan }
}

// Something that two plans may each have a version of.
pub type Part = offer(id: Text) | product(sku: Text) | standing_days

// Adds what's only in their plan, apart from the offers whose ids are `left_out`. Where both have a
// part, mine stays unless it's one of `taken`.
pub fn merged(take mine: Plan, theirs: Plan, taken: [Part], left_out: [Text] = []) -> Plan {
  spec are_sound = old mine.has_distinct_keys() and theirs.has_distinct_keys()
  spec wanted = theirs.offers.filter(it => (old mine).has_offer(it.id) or not left_out.has(it.id))
  claim if are_sound { result.has_distinct_keys() }
  claim if are_sound {
    are_merged(result.offers, old mine.offers, wanted, taken, it => :offer(it.id))
  }

  claim if are_sound {
    are_merged(result.products, old mine.products, theirs.products, taken, it => :product(it.sku))
  }

  // No offer comes in unless it was on the list to choose from, and was left ticked.
  claim every offer in result.offers {
    (old mine).has_offer(offer.id)
      or (additions(old mine, theirs).has(offer) and not left_out.has(offer.id))
  }

  claim result.standing_days
    == if taken.has(:standing_days) { theirs.standing_days } else { old mine.standing_days }

  offered = theirs.offers.filter(it => mine.offer(it.id) is not none or not left_out.has(it.id))
  prove offered == wanted
  prove if are_sound { offered.all_distinct(it => it.id) }
  for product in theirs.products {
    if taken.has(:product(product.sku)) or mine.product(product.sku) is none {
      mine.put_product(product)
    }
  }

  for offer in offered {
    if taken.has(:offer(offer.id)) or mine.offer(offer.id) is none { mine.put_offer(offer) }
  }

  if taken.has(:standing_days) { mine.standing_days = theirs.standing_days }
  mine
}

// Nothing is made up, and nothing is left out unless the other plan's version of it was chosen.
pub spec fn are_merged<T: Equal>(
  both: [T],
  mine: [T],
  theirs: [T],
  taken: [Part],
  part: fn(T) -> Part,
) -> Bool {
  both.all(item => mine.has(item) or theirs.has(item))
    and mine.all(
      item => both.has(item) or (taken.has(part(item)) and theirs.any(it => part(it) == part(item)))
    )
    and theirs.all(
      item => both.has(item)
        or (not taken.has(part(item)) and mine.any(it => part(it) == part(item)))
    )
}

// The offers that only their plan has.
pub fn additions(mine: Plan, theirs: Plan) -> List<Offer> {
  theirs.offers.filter(it => mine.offer(it.id) is none)
}
