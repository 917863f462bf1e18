// Why it's enough to compare two records on the first day of each piece.
part of record

// The record changes on every day of the span, or on none.
spec fn is_all_or_nothing(before: Plan, after: Plan, subject: Subject, span: Span) -> Bool {
  every day: Day {
    if span.has(day) {
      is_changed(before, after, subject, day) == is_changed(before, after, subject, span.first)
    }
  }
}

proof fn repricing_is_all_or_nothing(
  before: Plan,
  after: Plan,
  sku: Str,
  was: Product,
  now: Product,
  span: Span,
) {
  require before.product(sku) == was and after.product(sku) == now
  require is_uniform([], [was, now], span) and starts_no_price([was, now], span)
  claim is_all_or_nothing(before, after, :product(sku), span)
}

proof fn rerun_is_all_or_nothing(before: Plan, after: Plan, id: Str, span: Span) {
  require is_uniform(versions(before, id) + versions(after, id), [], span)
  claim is_all_or_nothing(before, after, :offer(id), span)
}

proof fn changed_pieces_are_enough(
  changed: [Span],
  spans: [Span],
  before: Plan,
  after: Plan,
  subject: Subject,
  past: Span,
) {
  require every day in past.first..=past.last { spans.any(span => span.has(day)) }
  require every span in spans {
    span.is_within(past) and is_all_or_nothing(before, after, subject, span)
  }

  require every span in spans {
    changed.has(span) or not is_changed(before, after, subject, span.first)
  }

  require every span in changed {
    spans.has(span) and is_changed(before, after, subject, span.first)
  }

  claim are_changed_days(changed, before, after, subject, past)
}
