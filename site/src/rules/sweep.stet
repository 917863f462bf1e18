// Finds a product's sales below cost on every day and in every region, by pricing each piece once.
import ./days { Span }
import ./losses { never_loses, sales_below_cost }
import ./offer { Offer, Region }
import ./own_offers { own_offers_during }
import ./pieces { pieces }
import ./plan { Plan }
import ./product { Product }
import ./shelf { Sale }

part proofs/sweep

// A sale below cost, which a shopper can have on each day of `span`.
pub data Loss { product: Product, region: Region, span: Span, sale: Sale }

pub spec fn Loss.is_real(self, plan: Plan) -> Bool {
  opaque

  @sale.total < @product.cost * @sale.quantity
    and every day in @span.first..=@span.last { plan.shelf(@product, @region, day).is_fair(@sale) }
}

// Cuts the period only where something changes for this product.
pub fn product_pieces(plan: Plan, product: Product, period: Span) -> List<Span> {
  claim every day in period.first..=period.last { result.any(piece => piece.has(day)) }
  claim every piece in result { is_steady(plan, product, piece) and piece.is_within(period) }

  pieces(own_offers_during(plan, product.sku, period), [product], period)
}

pub spec fn is_steady(plan: Plan, product: Product, piece: Span) -> Bool {
  every day in piece.first..=piece.last {
    product.price_on(day) == product.price_on(piece.first) and every region: Region {
      plan.offers.all(
        it => it.runs(product.sku, region, day) == it.runs(product.sku, region, piece.first)
      )
    }
  }
}

// On each of these days and in each region, either there's a loss in the list or no basket loses.
pub spec fn misses_nothing(losses: [Loss], plan: Plan, product: Product, days: Span) -> Bool {
  every region: Region {
    every day in days.first..=days.last {
      losses.any(loss => loss.product == product and loss.region == region and loss.span.has(day))
        or is_safe(plan, product, region, day)
    }
  }
}

pub spec fn is_safe(plan: Plan, product: Product, region: Region, day: Int) -> Bool {
  never_loses(plan.shelf(product, region, day))
}

pub spec fn are_real(losses: [Loss], plan: Plan, product: Product, days: Span) -> Bool {
  losses.all(loss => loss.product == product and loss.span.is_within(days) and loss.is_real(plan))
}

pub fn plan_losses(plan: Plan, period: Span) -> List<Loss> {
  claim every product in plan.products { misses_nothing(result, plan, product, period) }
  claim every loss in result {
    plan.products.has(loss.product) and loss.span.is_within(period) and loss.is_real(plan)
  }

  var found = List<Loss>()
  for product in plan.products { found.append(product_losses(plan, product, period)) }

  found
}

fn product_losses(plan: Plan, product: Product, period: Span) -> List<Loss> {
  claim misses_nothing(result, plan, product, period)
  claim are_real(result, plan, product, period)

  spans = product_pieces(plan, product, period)
  var found = List<Loss>()
  for i, span in spans {
    invariant every j in 0..i { misses_nothing(found, plan, product, spans[j]) }

    found.append(piece_losses(plan, product, span))
  }

  found
}

fn piece_losses(plan: Plan, product: Product, span: Span) -> List<Loss> {
  proved require is_steady(plan, product, span)
  claim misses_nothing(result, plan, product, span)
  claim are_real(result, plan, product, span)

  var found = List<Loss>()
  for i, region in Region.all {
    invariant every done in Region.all[..i] {
      found.any(loss => loss.region == done and loss.span == span)
        or is_safe(plan, product, done, span.first)
    }

    invariant are_real(found, plan, product, span)

    sales = sales_below_cost(plan.shelf(product, region, span.first))
    prove every sale in sales { (Loss { product, region, span, sale }).is_real(plan) } by {
      loss_lasts(plan, Loss { product, region, span, sale })
    }

    found.append(sales.map(sale => Loss { product, region, span, sale }))
  }

  proof piece_stays_safe(plan, product, span)
  found
}

// Whether a new version of an offer puts a product below cost in a region and on a day where it
// wasn't. Losing the old version can't make a sale cheaper, so this looks just where the new one
// is.
pub fn adds_loss(plan: Plan, offer: Offer, period: Span) -> Bool {
  claim result
    == (offer.span.overlap(period) is some(days) and any product in plan.products {
      offer.skus.has(product.sku) and has_new_loss(plan, plan.with_offers([offer]), product, days)
    })

  days = offer.span.overlap(period) else return false
  after = plan.with_offers([offer])
  plan.products.any(it => offer.skus.has(it.sku) and finds_new_loss(plan, after, it, days))
}

spec fn has_new_loss(before: Plan, after: Plan, product: Product, days: Span) -> Bool {
  any region: Region {
    any day in days.first..=days.last {
      is_safe(before, product, region, day) and not is_safe(after, product, region, day)
    }
  }
}

fn finds_new_loss(before: Plan, after: Plan, product: Product, days: Span) -> Bool {
  claim result == has_new_loss(before, after, product, days)

  losses = product_losses(after, product, days)
  if losses.is_empty() { return false }
  known = product_losses(before, product, days)
  proof real_losses_are_unsafe(losses, after, product, days)
  proof real_losses_are_unsafe(known, before, product, days)
  losses.any(loss => not is_known(loss, known))
}

// Whether each of its days has one of the known losses in its region.
fn is_known(loss: Loss, known: [Loss]) -> Bool {
  claim result == every day in loss.span.first..=loss.span.last {
    known.any(it => it.region == loss.region and it.span.has(day))
  }

  var left: List<Span> = [loss.span]
  for i, other in known {
    invariant every day: Int {
      left.any(span => span.has(day))
        == (loss.span.has(day)
          and not known[..i].any(it => it.region == loss.region and it.span.has(day)))
    }

    if other.region == loss.region { left = left.flat_map(span => span.without(other.span)) }
  }

  left.is_empty()
}
