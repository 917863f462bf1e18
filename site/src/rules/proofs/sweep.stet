// Why it's enough to price the first day of each piece.
part of sweep

proof fn same_shelf(plan: Plan, product: Product, span: Span, region: Region, day: Int) {
  require is_steady(plan, product, span) and span.has(day)
  claim if is_safe(plan, product, region, span.first) { is_safe(plan, product, region, day) }
}

proof fn first_day_tells(plan: Plan, product: Product, span: Span) {
  require is_steady(plan, product, span)
  claim every region: Region {
    every day in span.first..=span.last {
      if is_safe(plan, product, region, span.first) { is_safe(plan, product, region, day) }
    }
  } by {
    same_shelf(plan, product, span, region, day)
  }
}
