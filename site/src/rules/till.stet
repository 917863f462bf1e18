// Prices some units of one product, as the till would.
import ./deal { Deal, Quantity }
import ./money { Centavos }
import ./offer { Offer, can_combine }

// One line of a receipt, partway through its discounts.
pub data Line { quantity: Quantity, unit: Centavos, total: Int }

pub fn Line.new(unit: Centavos, quantity: Quantity) -> Line {
  Line { quantity, unit, total: unit * quantity }
}

// A deal that would cost the shopper more, as a bundle can, leaves the total as it was.
pub fn Line.after(self, deal: Deal) -> Line {
  unit = deal.unit_price(@unit)
  Line { quantity: @quantity, unit, total: min(@total, deal.charge(unit, @quantity)) }
}

pub fn ring_up(line: Line, offers: [Offer]) -> Line {
  first = offers.first() else return line
  ring_up(line.after(first.deal), offers[1..])
}

// Deals go by their kind, and within a kind the deepest is first. Each percent is rounded, so their
// order can change a centavo.
pub fn place_at_till(deal: Deal) -> (Int, Int) {
  depth: Int = match deal {
    :special_price(price) => price
    :percent_off(percent) => -percent
    :pesos_off(amount) => -amount
    :free_units(_) | :bundle(_) => 0
  }

  (Int(deal.kind()), depth)
}

// Picks the offers that give the lowest total, out of those that can all be used together.
pub fn cheapest(line: Line, offers: [Offer]) -> List<Offer> {
  first = offers.first() else return []
  rest = offers[1..]
  partners = rest.filter(other => can_combine(first, other))
  taking = [first] + cheapest(line.after(first.deal), partners)

  // An offer that rules out no other is always worth taking, which keeps the search short.
  if rest.all(other => can_combine(first, other)) { return taking }

  leaving = cheapest(line, rest)
  if ring_up(line, taking).total <= ring_up(line, leaving).total { taking } else { leaving }
}
