// The record of what shoppers paid. For each product and each day before today, that's its list
// price if it had one, and which offers ran on it in each region.
import ./days { Day, Span, first_day, joined }
import ./money { Centavos }
import ./offer { Offer, Region }
import ./pieces { is_uniform, pieces, starts_no_price }
import ./plan { Plan }
import ./product { Product }

part proofs/record

// What the record is kept of: where an offer ran, or a product's list price.
pub type Subject = offer(id: Text) | product(sku: Text)

// Whether each product that's in both plans has the same record in them.
pub spec fn keeps_record(before: Plan, after: Plan, today: Day) -> Bool {
  every subject: Subject {
    every day: Day { day >= today or not is_changed(before, after, subject, day) }
  }
}

spec fn is_changed(before: Plan, after: Plan, subject: Subject, day: Day) -> Bool {
  opaque

  match subject {
    :product(sku) => before.product(sku) is some(was)
      and after.product(sku) is some(now)
      and listed_on(was, day) != listed_on(now, day)
    :offer(id) => any product in before.products {
      after.products.any(it => it.sku == product.sku) and any region: Region {
        has_run(before, id, product.sku, region, day)
          != has_run(after, id, product.sku, region, day)
      }
    }
  }
}

spec fn has_run(plan: Plan, id: Str, sku: Str, region: Region, day: Int) -> Bool {
  plan.offers.any(it => it.id == id and it.runs(sku, region, day))
}

fn listed_on(product: Product, day: Int) -> Centavos? {
  claim (result is none) == product.prices.all(price => day < price.from)
  claim if result is some(amount) { amount == product.price_on(day).amount }

  if day < product.prices[0].from { none } else { product.price_on(day).amount }
}

// The past days on which a change would alter a product's list price, or where an offer ran.
pub data Rewrite { key subject: Subject, name: Text, spans: List<Span> }

pub fn rewrites(before: Plan, after: Plan, today: Day) -> List<Rewrite> {
  // No change to the record goes unnoticed, and there are no false alarms.
  claim result.is_empty() == keeps_record(before, after, today)

  // Each product and offer is named with just the days that change.
  claim every subject: Subject {
    every day: Day {
      result.any(it => it.subject == subject and it.spans.any(span => span.has(day)))
        == (day < today and is_changed(before, after, subject, day))
    }
  }

  if today == first_day { return [] }
  past = Span { first: first_day, last: today - 1 }
  var found = List<Rewrite>()
  subjects = named_subjects(before, after)
  for i, (subject, name) in subjects {
    invariant every it in found { are_changed_days(it.spans, before, after, it.subject, past) }
    invariant every done in subjects[..i] {
      found.any(it => it.subject == done.0) or are_changed_days([], before, after, done.0, past)
    }

    spans = changed_days(before, after, subject, past)
    if spans.is_empty() { continue }
    prove is_changed(before, after, subject, spans[0].first) and spans[0].first < today
    found.push(Rewrite { subject, name, spans })
  }

  found
}

// An offer that's being renamed goes by the name that's saved.
fn named_subjects(before: Plan, after: Plan) -> List<(Subject, Text)> {
  claim every subject: Subject {
    every day: Day {
      result.any(it => it.0 == subject) or not is_changed(before, after, subject, day)
    }
  }

  offers = before.offers + after.offers.filter(it => before.offer(it.id) is none)
  before.products.map(it => (Subject.product(it.sku), it.name))
    + offers.map(it => (Subject.offer(it.id), it.name))
}

fn changed_days(before: Plan, after: Plan, subject: Subject, past: Span) -> List<Span> {
  claim are_changed_days(result, before, after, subject, past)

  joined(match subject {
    :product(sku) => repriced_pieces(before, after, sku, past)
    :offer(id) => rerun_pieces(before, after, id, past)
  })
}

spec fn are_changed_days(
  spans: [Span],
  before: Plan,
  after: Plan,
  subject: Subject,
  past: Span,
) -> Bool {
  every day: Day {
    spans.any(span => span.has(day)) == (past.has(day) and is_changed(before, after, subject, day))
  }
}

fn repriced_pieces(before: Plan, after: Plan, sku: Str, past: Span) -> List<Span> {
  claim are_changed_days(result, before, after, :product(sku), past)

  was = before.product(sku) else return []
  now = after.product(sku) else return []
  if was.prices == now.prices { return [] }
  spans = pieces([], [was, now], past)
  changed = spans.filter(it => listed_on(was, it.first) != listed_on(now, it.first))
  prove every span in spans { is_all_or_nothing(before, after, :product(sku), span) } by {
    repricing_is_all_or_nothing(before, after, sku, was, now, span)
  }

  proof changed_pieces_are_enough(changed, spans, before, after, :product(sku), past)
  changed
}

fn rerun_pieces(before: Plan, after: Plan, id: Str, past: Span) -> List<Span> {
  claim are_changed_days(result, before, after, :offer(id), past)

  (was, now) = (versions(before, id), versions(after, id))
  if was == now { return [] }
  spans = pieces(was + now, [], past)
  changed = spans.filter(it => runs_differently(before, after, id, it.first))
  prove every span in spans { is_all_or_nothing(before, after, :offer(id), span) } by {
    rerun_is_all_or_nothing(before, after, id, span)
  }

  proof changed_pieces_are_enough(changed, spans, before, after, :offer(id), past)
  changed
}

fn versions(plan: Plan, id: Str) -> List<Offer> { plan.offers.filter(it => it.id == id) }

fn runs_differently(before: Plan, after: Plan, id: Str, day: Day) -> Bool {
  claim result == is_changed(before, after, :offer(id), day)

  was = before.offers.filter(it => it.id == id and it.span.has(day))
  now = after.offers.filter(it => it.id == id and it.span.has(day))
  kept = Set.of(after.products.map(it => it.sku))
  before.products.any(
    product => kept.has(product.sku)
      and Region.all.any(
        region => was.any(it => it.runs(product.sku, region, day))
          != now.any(it => it.runs(product.sku, region, day))
      )
  )
}
