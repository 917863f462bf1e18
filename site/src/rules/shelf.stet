// One product in one region on one day, and what a shopper pays for it there.
import ./deal { Quantity }
import ./money { Centavos }
import ./offer { Offer }
import ./till { Line, cheapest, place_at_till, ring_up }

pub type Shelf {
  pub readonly list_price: Centavos,
  pub readonly cost: Centavos,
  pub readonly offers: List<Offer>,
}
  // The offers are always in the till's order, whichever was scheduled first.
  claim every i in 1..@offers.size {
    place_at_till(@offers[i - 1].deal) <= place_at_till(@offers[i].deal)
  }

pub fn Shelf.new(list_price: Centavos, cost: Centavos, running: [Offer]) -> Shelf {
  claim is_permutation(result.offers, running)

  Shelf { list_price, cost, offers: running.sorted_by(offer => place_at_till(offer.deal)) }
}

// What a shopper pays for some units, what those cost the chain, and the offers that were used.
pub data Sale { quantity: Quantity, total: Int, cost: Int, offers: List<Offer> }

pub fn Sale.margin(self) -> Int { @total - @cost }
pub fn Sale.is_below_cost(self) -> Bool { @total < @cost }

pub fn Shelf.total_with(self, offers: [Offer], quantity: Quantity) -> Int {
  ring_up(Line(@list_price, quantity), offers).total
}

pub fn Shelf.sell(self, quantity: Quantity) -> Sale {
  offers = cheapest(Line(@list_price, quantity), @offers)
  Sale { quantity, total: @total_with(offers, quantity), cost: @cost * quantity, offers }
}
