// A stray is a product that an offer or one of its exceptions names, and the plan doesn't have.
//
// Deleting a product leaves none, but another tab may delete one that's on an offer being edited.
// Both come down to `Offer.keeping_products`. Just these cases are meant to differ:
//
// - An open form asks for another product for an exception that has lost its last, where deleting
//   drops that exception. Once the form has been sent, it's dropped there too.
// - A file that has a stray is refused.
// - A plan that an older page saved with strays still opens, and may change if it gains no more.
import ./offer { Offer, Region }
import ./plan { Plan }

fn strays(plan: Plan) -> List<Text> {
  claim result.is_empty() == plan.offers.all(offer => plan.has_products_of(offer))

  known = plan.skus()
  plan.offers.flat_map(offer => offer.named_skus()).filter(sku => not known.has(sku))
}

pub fn has_strays(plan: Plan) -> Bool { not strays(plan).is_empty() }

pub fn adds_strays(before: Plan, after: Plan) -> Bool {
  inherited = Set.of(strays(before))
  strays(after).any(sku => not inherited.has(sku))
}

// The offer as deleting its strays would leave it. Returns none if it has no other product.
pub fn without_strays(offer: Offer, plan: Plan) -> Offer? {
  claim (result is none) == offer.skus.all(sku => plan.product(sku) is none)
  claim if result is some(kept) { plan.has_products_of(kept) }

  // On the plan's own products, it runs as it did.
  claim if result is some(kept) {
    kept == Offer { ..offer, skus: kept.skus, exceptions: kept.exceptions }
      and every product in plan.products {
        every region: Region {
          every day: Int {
            kept.runs(product.sku, region, day) == offer.runs(product.sku, region, day)
          }
        }
      }
  }

  known = plan.skus()
  left = offer.keeping_products(sku => known.has(sku))
  if left.skus.is_empty() { none } else { left }
}
