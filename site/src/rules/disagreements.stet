// What a colleague's plan has another version of, and how that differs from mine.
import ./days { Span }
import ./deal { Deal }
import ./exception { Exception }
import ./money { Centavos }
import ./offer { Offer }
import ./plan { Plan }
import ./product { Product }
import ./sharing { Part }

// Where there are two values, mine is first.
pub type Difference =
  | name(Text, Text)
  | owner
  | dates(Span, Span)
  | discount(Deal, Deal)
  | products
  | regions
  | combining
  | antes
  | exceptions
  | category
  | cost(Centavos, Centavos)
  | list_prices
  | standing_days(Int, Int)

// It has no differences if its lists only differ in their order.
pub data Disagreement {
  key part: Part,
  name: Text,
  owner: Text = "",
  differences: List<Difference>,
}

// What both plans have, but differently.
pub fn disagreements(mine: Plan, theirs: Plan) -> List<Disagreement> {
  // Each of their versions can be chosen, under the name that it has in mine.
  claim if theirs.has_distinct_keys() {
    every offer in mine.offers {
      if theirs.offers.any(it => it.id == offer.id and it != offer) {
        result.any(it => it.part == :offer(offer.id) and it.name == offer.name)
      }
    }
  }

  claim if theirs.has_distinct_keys() {
    every product in mine.products {
      if theirs.products.any(it => it.sku == product.sku and it != product) {
        result.any(it => it.part == :product(product.sku) and it.name == product.name)
      }
    }
  }

  var found = mine.offers.filter_map(it => offer_disagreement(it, try theirs.offer(it.id)))
    + mine.products.filter_map(it => product_disagreement(it, try theirs.product(it.sku)))
  if mine.standing_days != theirs.standing_days {
    found.push(Disagreement {
      part: :standing_days,
      name: "The days that a price has to stand",
      differences: [:standing_days(mine.standing_days, theirs.standing_days)],
    })
  }

  found
}

fn offer_disagreement(mine: Offer, theirs: Offer) -> Disagreement? {
  if mine == theirs { return none }
  differences = offer_differences(mine, theirs)
  Disagreement { part: :offer(mine.id), name: mine.name, owner: mine.owner, differences }
}

fn product_disagreement(mine: Product, theirs: Product) -> Disagreement? {
  if mine == theirs { return none }
  differences = product_differences(mine, theirs)
  Disagreement { part: :product(mine.sku), name: mine.name, differences }
}

fn offer_differences(mine: Offer, theirs: Offer) -> List<Difference> {
  // Nothing goes unmentioned, even a field that offers are given later.
  claim if result.is_empty() {
    theirs == Offer {
      ..mine,
      id: theirs.id,
      skus: theirs.skus,
      regions: theirs.regions,
      stacks_with: theirs.stacks_with,
      never_with: theirs.never_with,
      exceptions: theirs.exceptions,
    }
  }

  var found = List<Difference>()
  if mine.name != theirs.name { found.push(:name(mine.name, theirs.name)) }
  if mine.span != theirs.span { found.push(:dates(mine.span, theirs.span)) }
  if mine.deal != theirs.deal { found.push(:discount(mine.deal, theirs.deal)) }
  if mine.owner != theirs.owner { found.push(:owner) }
  if Set.of(mine.skus) != Set.of(theirs.skus) { found.push(:products) }
  if Set.of(mine.regions) != Set.of(theirs.regions) { found.push(:regions) }
  if Set.of(mine.stacks_with) != Set.of(theirs.stacks_with)
      or Set.of(mine.never_with) != Set.of(theirs.never_with) {
    found.push(:combining)
  }

  if mine.shows_regular_price != theirs.shows_regular_price { found.push(:antes) }
  if Set.of(mine.exceptions.map(in_order)) != Set.of(theirs.exceptions.map(in_order)) {
    found.push(:exceptions)
  }

  found
}

fn in_order(exception: Exception) -> Exception {
  var sorted = copy exception
  if exception.skus is :only(skus) { sorted.skus = :only(skus.sorted()) }
  if exception.regions is :only(regions) {
    sorted.regions = :only(regions.sorted_by(it => Int(it)))
  }

  sorted
}

fn product_differences(mine: Product, theirs: Product) -> List<Difference> {
  claim result.is_empty() == (theirs == Product { ..mine, sku: theirs.sku })

  var found = List<Difference>()
  if mine.name != theirs.name { found.push(:name(mine.name, theirs.name)) }
  if mine.cost != theirs.cost { found.push(:cost(mine.cost, theirs.cost)) }
  if mine.category != theirs.category { found.push(:category) }
  if mine.prices != theirs.prices { found.push(:list_prices) }
  found
}
