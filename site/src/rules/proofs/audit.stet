// Why gathering losses into cards puts each under the right offers.
part of audit

proof fn choice_has_each_once(plan: Plan, chosen: [Offer], offers: [Offer]) {
  require is_choice(chosen, offers)
  claim if plan.has_each_once(offers) { plan.has_each_once(chosen) }

  if chosen.size > 0 {
    if is_choice(chosen, offers[1..]) {
      choice_has_each_once(plan, chosen, offers[1..])
    } else {
      chosen_are_offered(chosen[1..], offers[1..])
      choice_has_each_once(plan, chosen[1..], offers[1..])
    }
  }
}

proof fn same_ids_same_offers(plan: Plan, a: [Offer], b: [Offer]) {
  require plan.has_distinct_keys() and plan.has_each_once(a) and plan.has_each_once(b)
  require a.map(offer => offer.id) == b.map(offer => offer.id)
  claim a == b
}
