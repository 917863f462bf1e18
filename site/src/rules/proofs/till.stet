// Why `cheapest` finds the lowest total. Any choice either takes the first offer or leaves it.
part of till

spec fn partners_of_first(offers: [Offer]) -> [Offer] {
  require offers.size > 0

  offers[1..].filter(other => can_combine(offers[0], other))
}

pub spec fn is_no_dearer(a: Line, b: Line) -> Bool {
  a.quantity == b.quantity and a.unit <= b.unit and a.total <= b.total
}

proof fn deal_keeps_order(a: Line, b: Line, deal: Deal) {
  require is_no_dearer(a, b)
  claim is_no_dearer(a.after(deal), b.after(deal))
}

pub proof fn cheaper_stays_cheaper(a: Line, b: Line, offers: [Offer]) {
  require is_no_dearer(a, b)
  claim total_after(a, offers) <= total_after(b, offers)

  if offers.first() is some(first) {
    deal_keeps_order(a, b, first.deal)
    cheaper_stays_cheaper(a.after(first.deal), b.after(first.deal), offers[1..])
  }
}

proof fn choice_among_partners(first: Offer, chosen: [Offer], offers: [Offer]) {
  claim is_choice(chosen, offers.filter(other => can_combine(first, other)))
    == (is_choice(chosen, offers) and chosen.all(other => can_combine(first, other)))

  if chosen.size > 0 and offers.size > 0 {
    choice_among_partners(first, chosen, offers[1..])
    choice_among_partners(first, chosen[1..], offers[1..])
  }
}

proof fn taking_is_allowed(line: Line, offers: [Offer], partners: [Offer]) {
  require offers.size > 0 and is_allowed(partners, partners_of_first(offers))
  claim is_allowed([offers[0]] + partners, offers)
  claim total_after(line, [offers[0]] + partners)
    == total_after(line.after(offers[0].deal), partners)

  choice_among_partners(offers[0], partners, offers[1..])
}

proof fn taking_or_leaving(total: Int, line: Line, offers: [Offer]) {
  require offers.size > 0
  require is_unbeaten(total, line.after(offers[0].deal), partners_of_first(offers))
  require is_unbeaten(total, line, offers[1..])
  claim is_unbeaten(total, line, offers)

  prove every chosen: [Offer] {
    if is_allowed(chosen, offers) { total <= total_after(line, chosen) }
  } by {
    if not is_choice(chosen, offers[1..]) {
      choice_among_partners(offers[0], chosen[1..], offers[1..])
    }
  }
}

proof fn taking_is_enough(total: Int, line: Line, offers: [Offer]) {
  require offers.size > 0 and offers[1..].all(other => can_combine(offers[0], other))
  require is_unbeaten(total, line.after(offers[0].deal), partners_of_first(offers))
  claim is_unbeaten(total, line, offers)

  prove every chosen: [Offer] {
    if is_allowed(chosen, offers[1..]) { total <= total_after(line, chosen) }
  } by {
    cheaper_stays_cheaper(line.after(offers[0].deal), line, chosen)
  }
}

pub proof fn each_is_allowed_alone(offers: [Offer]) {
  claim every offer in offers { is_allowed([offer], offers) }

  if offers.size > 0 { each_is_allowed_alone(offers[1..]) }
}

pub proof fn chosen_are_offered(chosen: [Offer], offers: [Offer]) {
  require is_choice(chosen, offers)
  claim every offer in chosen { offers.has(offer) }

  if chosen.size > 0 {
    if is_choice(chosen, offers[1..]) {
      chosen_are_offered(chosen, offers[1..])
    } else {
      chosen_are_offered(chosen[1..], offers[1..])
    }
  }
}
