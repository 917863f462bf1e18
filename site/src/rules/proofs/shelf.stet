// Why ringing up a shelf's offers one at a time comes to what the stated rules do.
part of shelf

proof fn choice_keeps_order(chosen: [Offer], offers: [Offer]) {
  require is_choice(chosen, offers) and is_in_stated_order(offers)
  claim is_in_stated_order(chosen)

  if chosen.size > 0 {
    if is_choice(chosen, offers[1..]) {
      choice_keeps_order(chosen, offers[1..])
    } else {
      chosen_are_offered(chosen[1..], offers[1..])
      choice_keeps_order(chosen[1..], offers[1..])
    }
  }
}

proof fn no_special_follows(unit: Int, offers: [Offer]) {
  require every offer in offers { offer.deal is not :special_price(_) }
  claim stated.lowest_special(unit, offers) == unit
}

proof fn no_percent_follows(unit: Int, offers: [Offer]) {
  require every offer in offers { offer.deal is not :percent_off(_) }
  claim stated.less_percents(unit, offers) == unit
}

proof fn first_deal_goes_first(unit: Centavos, offers: [Offer]) {
  require offers.size > 0 and is_in_stated_order(offers)
  claim stated.stated_unit_price(unit, offers)
    == stated.stated_unit_price(offers[0].deal.unit_price(unit), offers[1..])

  (deal, rest) = (offers[0].deal, offers[1..])
  if deal is not :special_price(_) {
    no_special_follows(unit, offers)
    if deal is not :percent_off(_) { no_percent_follows(unit, offers) }
  }
}

proof fn till_follows_rules(unit: Centavos, offers: [Offer], quantity: Quantity) {
  require is_in_stated_order(offers) and all_combine(offers)
  claim total_after(Line(unit, quantity), offers) == stated_total(unit, offers, quantity)

  if offers.first() is some(first) {
    first_deal_goes_first(unit, offers)
    if first.deal.kind() == :multibuy {
      // Only a multibuy could follow it, and two of those never combine.
      prove offers.size == 1
    } else {
      till_follows_rules(first.deal.unit_price(unit), offers[1..], quantity)
    }
  }
}

proof fn every_two_combine(offers: [Offer]) {
  require all_combine(offers)
  claim every a in offers { offers.all(b => a == b or can_combine(a, b)) }

  if offers.size > 0 { every_two_combine(offers[1..]) }
}
