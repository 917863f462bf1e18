// Reads a colleague's plan, and puts it together with one's own.
import json
import ./plan { Plan }

// Returns none unless the text is a plan whose SKUs and ids are distinct.
pub fn read_plan(text: Str) -> Plan? {
  plan = try json.try_decode<Plan>(text)
  skus = Set.of(plan.products.map(product => product.sku))
  ids = Set.of(plan.offers.map(offer => offer.id))
  if skus.size < plan.products.size or ids.size < plan.offers.size { none } else { plan }
}

// A file also has to have products, and all that's needed to price each of its offers.
pub fn read_plan_file(text: Str) -> Plan? {
  plan = try read_plan(text)
  for offer in plan.offers {
    if offer.regions.is_empty() or offer.skus.is_empty() { return none }
    if offer.skus.any(sku => plan.product(sku) is none) { return none }
  }

  if plan.products.is_empty() { none } else { plan }
}

// Adds what's only in their plan. With `takes_theirs`, their version also replaces what's in both.
pub fn merged(take mine: Plan, theirs: Plan, takes_theirs: Bool) -> Plan {
  for product in theirs.products {
    if takes_theirs or mine.product(product.sku) is none { mine.put_product(product) }
  }

  for offer in theirs.offers {
    if takes_theirs or mine.offer(offer.id) is none { mine.put_offer(offer) }
  }

  if takes_theirs { mine.standing_days = theirs.standing_days }
  mine
}

// Names what both plans have, but differently.
pub fn disagreements(mine: Plan, theirs: Plan) -> List<Text> {
  offers = mine.offers.filter(it => theirs.offer(it.id) is some(other) and other != it)
  products = mine.products.filter(it => theirs.product(it.sku) is some(other) and other != it)
  var names = offers.map(it => it.name) + products.map(it => it.name)
  if mine.standing_days != theirs.standing_days { names.push("the days that a price has to stand") }
  names
}
