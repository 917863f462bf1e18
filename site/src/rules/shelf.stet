// One product in one region on one day, and what a shopper pays for it there.
import ./deal { Quantity }
import ./money { Centavos }
import ./offer { Offer, can_combine }
import ./stated { is_in_stated_order, stated_total }
import ./till {
  Line, all_combine, is_choice, cheapest, chosen_are_offered, each_is_allowed_alone, is_allowed,
  is_unbeaten, place_at_till, ring_up, total_after,
}

part proofs/shelf

pub type Shelf {
  pub readonly list_price: Centavos,
  pub readonly cost: Centavos,
  pub readonly offers: List<Offer>,
}
  // The offers are always in the stated order, whichever was scheduled first.
  claim is_in_stated_order(@offers)

pub fn Shelf.new(list_price: Centavos, cost: Centavos, running: [Offer]) -> Shelf {
  claim result.list_price == list_price and result.cost == cost
  claim is_permutation(result.offers, running)

  Shelf { list_price, cost, offers: running.sorted_by(offer => place_at_till(offer.deal)) }
}

// What a shopper pays for some units, what those cost the chain, and the offers that were used.
pub data Sale { quantity: Quantity, total: Int, cost: Int, offers: List<Offer> }

pub fn Sale.margin(self) -> Int { @total - @cost }
pub fn Sale.is_below_cost(self) -> Bool { @total < @cost }

// Compares the margins on one unit, without dividing.
pub fn Sale.earns_less_than(self, other: Sale) -> Bool {
  @margin() * other.quantity < other.margin() * @quantity
}

pub fn Shelf.total_with(self, offers: [Offer], quantity: Quantity) -> Int {
  ring_up(Line(@list_price, quantity), offers)
}

// The offers that were used may all be used together, and no other such choice is cheaper.
pub spec fn Shelf.is_fair(self, sale: Sale) -> Bool {
  line = Line(@list_price, sale.quantity)
  is_allowed(sale.offers, @offers)
    and sale.total == total_after(line, sale.offers)
    and is_unbeaten(sale.total, line, @offers)
    and sale.cost == @cost * sale.quantity
}

pub fn Shelf.sell(self, quantity: Quantity) -> Sale {
  claim result.quantity == quantity and @is_fair(result)

  // The total is what the stated rules come to, and the receipt lists its offers in their order.
  claim result.total == stated_total(@list_price, result.offers, quantity)
  claim is_in_stated_order(result.offers)

  // Nobody gets an offer that isn't running, or two that can't combine.
  claim every offer in result.offers { @offers.has(offer) }
  claim every a in result.offers { result.offers.all(b => a == b or can_combine(a, b)) }

  // Nobody pays more than the list price, or is paid to take the goods.
  claim 0 <= result.total <= @list_price * quantity

  // Nobody pays more than any one poster promises, whatever else is running.
  claim every offer in @offers {
    result.total <= offer.deal.charge(offer.deal.unit_price(@list_price), quantity)
  }

  offers = cheapest(Line(@list_price, quantity), @offers)
  proof chosen_are_offered(offers, @offers)
  proof choice_keeps_order(offers, @offers)
  proof till_follows_rules(@list_price, offers, quantity)
  proof every_two_combine(offers)
  proof each_is_allowed_alone(@offers)
  Sale { quantity, total: @total_with(offers, quantity), cost: @cost * quantity, offers }
}
