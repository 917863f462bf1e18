// Prices some units of one product, as the till would.
import ./deal { Deal, Quantity }
import ./money { Centavos }
import ./offer { Offer, can_combine }

part proofs/till

// One line of a receipt, partway through its discounts.
pub data Line { quantity: Quantity, unit: Centavos, total: Int }

pub fn Line.new(unit: Centavos, quantity: Quantity) -> Line {
  Line { quantity, unit, total: unit * quantity }
}

// A deal that would cost the shopper more, as a bundle can, leaves the total as it was.
pub fn Line.after(self, deal: Deal) -> Line {
  unit = deal.unit_price(@unit)
  Line { quantity: @quantity, unit, total: min(@total, deal.charge(unit, @quantity)) }
}

pub spec fn total_after(line: Line, offers: [Offer]) -> Int {
  claim min(0, line.total) <= result <= line.total

  first = offers.first() else return line.total
  total_after(line.after(first.deal), offers[1..])
}

pub fn ring_up(line: Line, offers: [Offer]) -> Int {
  claim result == total_after(line, offers)

  var rung = line
  for i, offer in offers {
    invariant total_after(rung, offers[i..]) == total_after(line, offers)

    rung = rung.after(offer.deal)
  }

  rung.total
}

// Deals go by their kind, and within a kind the deepest is first. Each percent is rounded, so their
// order can change a centavo.
pub fn place_at_till(deal: Deal) -> (Int, Int) {
  depth: Int = match deal {
    :special_price(price) => price
    :percent_off(percent) => -percent
    :pesos_off(amount) => -amount
    :free_units(_) | :bundle(_) => 0
  }

  (Int(deal.kind()), depth)
}

// Whether `chosen` is what's left of `offers` once some of them are struck out.
pub spec fn is_choice(chosen: [Offer], offers: [Offer]) -> Bool {
  if chosen.is_empty() { return true }
  if offers.is_empty() { return false }
  is_choice(chosen, offers[1..])
    or (identical(chosen[0], offers[0]) and is_choice(chosen[1..], offers[1..]))
}

pub spec fn all_combine(offers: [Offer]) -> Bool {
  first = offers.first() else return true
  offers[1..].all(other => can_combine(first, other)) and all_combine(offers[1..])
}

pub spec fn is_allowed(chosen: [Offer], offers: [Offer]) -> Bool {
  is_choice(chosen, offers) and all_combine(chosen)
}

// No allowed choice of these offers comes to less than `total`.
pub spec fn is_unbeaten(total: Int, line: Line, offers: [Offer]) -> Bool {
  every chosen: [Offer] {
    if is_allowed(chosen, offers) { total <= total_after(line, chosen) }
  }
}

// Picks the offers that give the lowest total, out of those that can all be used together.
pub fn cheapest(line: Line, offers: [Offer]) -> List<Offer> {
  claim is_allowed(result, offers)
  claim is_unbeaten(total_after(line, result), line, offers)

  first = offers.first() else return []
  rest = offers[1..]
  partners = cheapest(line.after(first.deal), rest.filter(other => can_combine(first, other)))
  proof taking_is_allowed(line, offers, partners)
  taking = [first] + partners

  // An offer that rules out no other is always worth taking, which keeps the search short.
  if rest.all(other => can_combine(first, other)) {
    proof taking_is_enough(total_after(line, taking), line, offers)
    return taking
  }

  leaving = cheapest(line, rest)
  (if_taken, if_left) = (ring_up(line, taking), ring_up(line, leaving))
  proof taking_or_leaving(min(if_taken, if_left), line, offers)
  if if_taken <= if_left { taking } else { leaving }
}
