// Why it's enough to price the first day of each piece.
part of sweep

// A piece has the same shelf on each of its days.
proof fn same_shelf(plan: Plan, product: Product, span: Span, region: Region, day: Int) {
  require is_steady(plan, product, span) and span.has(day)
  claim identical(plan.shelf(product, region, day), plan.shelf(product, region, span.first))
}

proof fn piece_stays_safe(plan: Plan, product: Product, span: Span) {
  require is_steady(plan, product, span)
  claim every region: Region {
    every day in span.first..=span.last {
      if is_safe(plan, product, region, span.first) { is_safe(plan, product, region, day) }
    }
  } by {
    // The same shelf has the same sales.
    same_shelf(plan, product, span, region, day)
  }
}

proof fn loss_lasts(plan: Plan, loss: Loss) {
  require is_steady(plan, loss.product, loss.span) and loss.sale.is_below_cost()
  require plan.shelf(loss.product, loss.region, loss.span.first).is_fair(loss.sale)
  claim loss.is_real(plan)

  // The sale can be had on each day, since the shelf is the same.
  prove every day in loss.span.first..=loss.span.last {
    plan.shelf(loss.product, loss.region, day).is_fair(loss.sale)
  } by {
    same_shelf(plan, loss.product, loss.span, loss.region, day)
  }
}

proof fn real_losses_are_unsafe(losses: [Loss], plan: Plan, product: Product, days: Span) {
  require are_real(losses, plan, product, days)
  claim every loss in losses {
    every day in loss.span.first..=loss.span.last { not is_safe(plan, product, loss.region, day) }
  }
}
