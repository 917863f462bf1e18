// Reads a colleague's plan, and puts it together with one's own.
import json
import ./plan { Plan }

// Returns none unless the text is a plan whose SKUs and ids are distinct.
pub fn read_plan(text: Str) -> Plan? {
  claim if result is some(plan) { plan.has_distinct_keys() }

  plan = try json.try_decode<Plan>(text)
  skus = Set.of(plan.products.map(product => product.sku))
  ids = Set.of(plan.offers.map(offer => offer.id))
  if skus.size < plan.products.size or ids.size < plan.offers.size { none } else { plan }
}

// A file also has to have products, and all that's needed to price each of its offers.
pub fn read_plan_file(text: Str) -> Plan? {
  claim if result is some(plan) { plan.has_distinct_keys() }

  plan = try read_plan(text)
  for offer in plan.offers {
    if offer.regions.is_empty() or offer.skus.is_empty() { return none }
    if offer.skus.any(sku => plan.product(sku) is none) { return none }
  }

  if plan.products.is_empty() { none } else { plan }
}

// Adds what's only in their plan. With `takes_theirs`, their version also replaces what's in both.
pub fn merged(take mine: Plan, theirs: Plan, takes_theirs: Bool) -> Plan {
  spec are_sound = old mine.has_distinct_keys() and theirs.has_distinct_keys()
  claim if are_sound { result.has_distinct_keys() }
  claim if are_sound {
    are_merged(result.offers, old mine.offers, theirs.offers, takes_theirs, it => it.id)
  }

  claim if are_sound {
    are_merged(result.products, old mine.products, theirs.products, takes_theirs, it => it.sku)
  }

  claim result.standing_days
    == if takes_theirs { theirs.standing_days } else { old mine.standing_days }

  for product in theirs.products {
    if takes_theirs or mine.product(product.sku) is none { mine.put_product(product) }
  }

  for offer in theirs.offers {
    if takes_theirs or mine.offer(offer.id) is none { mine.put_offer(offer) }
  }

  if takes_theirs { mine.standing_days = theirs.standing_days }
  mine
}

// Nothing is made up, and nothing is left out unless it gives way to the other plan's version.
pub spec fn are_merged<T: Equal>(
  both: [T],
  mine: [T],
  theirs: [T],
  takes_theirs: Bool,
  key: fn(T) -> Text,
) -> Bool {
  both.all(item => mine.has(item) or theirs.has(item))
    and mine.all(
      item => both.has(item) or (takes_theirs and theirs.any(it => key(it) == key(item)))
    )
    and theirs.all(
      item => both.has(item) or (not takes_theirs and mine.any(it => key(it) == key(item)))
    )
}

// Names what both plans have, but differently.
pub fn disagreements(mine: Plan, theirs: Plan) -> List<Text> {
  // Taking their version replaces nothing of yours that wasn't named.
  claim if theirs.has_distinct_keys() {
    every offer in mine.offers {
      if theirs.offers.any(it => it.id == offer.id and it != offer) { result.has(offer.name) }
    }
  }

  claim if theirs.has_distinct_keys() {
    every product in mine.products {
      if theirs.products.any(it => it.sku == product.sku and it != product) {
        result.has(product.name)
      }
    }
  }

  offers = mine.offers.filter(it => theirs.offer(it.id) is some(other) and other != it)
  products = mine.products.filter(it => theirs.product(it.sku) is some(other) and other != it)
  var names = offers.map(it => it.name) + products.map(it => it.name)
  if mine.standing_days != theirs.standing_days { names.push("the days that a price has to stand") }
  names
}
