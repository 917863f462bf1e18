// Why it's enough to price the first day of each piece.
part of sweep

proof fn in_some_piece(spans: [Span], day: Int) {
  require spans.size > 0 and spans[0].first <= day <= spans[spans.size - 1].last
  require every i in 1..spans.size { spans[i].first == spans[i - 1].last + 1 }
  claim spans.any(piece => piece.has(day))

  if day > spans[0].last { in_some_piece(spans[1..], day) }
}

proof fn same_shelf(plan: Plan, product: Product, span: Span, region: Region, day: Int) {
  require is_steady(plan, product, span) and span.has(day)
  claim if is_safe(plan, product, region, span.first) { is_safe(plan, product, region, day) }

  filter_same(
    plan.offers,
    offer => offer.span.has(day) and offer.covers(product.sku, region),
    offer => offer.span.has(span.first) and offer.covers(product.sku, region),
  )
}

proof fn first_day_tells(plan: Plan, product: Product, span: Span) {
  require is_steady(plan, product, span)
  claim every region: Region {
    every day in span.first..=span.last {
      if is_safe(plan, product, region, span.first) { is_safe(plan, product, region, day) }
    }
  } by {
    same_shelf(plan, product, span, region, day)
  }
}
