// Why it's enough to check an offer's first day at each list price.
part of early

proof fn pieces_stay_regular(plan: Plan, product: Product, region: Region, spans: [Span]) {
  require spans.all(span => is_uniform([], [product], span))
  require every span in spans {
    every day in span.first..=span.last { is_promoted(plan, product.sku, region, day) }
  }

  claim every span in spans {
    every day: Day {
      if span.has(day) and is_regular(plan, product, region, span.first) {
        is_regular(plan, product, region, day)
      }
    }
  } by {
    // The offer itself keeps the promotion going, and a span has one list price.
    stays_regular(plan, product, region, span.first, day)
  }
}
