// The order of discounts and their arithmetic, as the Rules screen states them. The till is proved
// to agree with this, so it mustn't call the till's code.
import ./deal { Deal }
import ./offer { Offer }

pub spec fn may_go_before(first: Deal, second: Deal) -> Bool {
  match (first, second) {
    (:special_price(a), :special_price(b)) => a <= b
    (:special_price(_), _) => true
    (:percent_off(a), :percent_off(b)) => a >= b
    (:percent_off(_), :pesos_off(_)) => true
    (:pesos_off(a), :pesos_off(b)) => a >= b
    (_, :free_units(_) | :bundle(_)) => true
    else => false
  }
}

pub spec fn is_in_stated_order(offers: [Offer]) -> Bool {
  every later in 0..offers.size {
    every earlier in 0..later { may_go_before(offers[earlier].deal, offers[later].deal) }
  }
}

// What some units cost with all of these offers.
pub spec fn stated_total(list_price: Int, offers: [Offer], quantity: Int) -> Int {
  unit = stated_unit_price(list_price, offers)
  unit * quantity - offers.sum(offer => multibuy_saving(offer.deal, unit, quantity))
}

pub spec fn stated_unit_price(list_price: Int, offers: [Offer]) -> Int {
  pesos_off = offers.sum(offer => if offer.deal is :pesos_off(amount) { Int(amount) } else { 0 })
  max(less_percents(lowest_special(list_price, offers), offers) - pesos_off, 0)
}

pub spec fn lowest_special(price: Int, offers: [Offer]) -> Int {
  first = offers.first() else return price
  lowest = if first.deal is :special_price(special) { min(price, special) } else { price }
  lowest_special(lowest, offers[1..])
}

// The percents go in the order that they're listed. Half a centavo of discount is rounded up.
pub spec fn less_percents(price: Int, offers: [Offer]) -> Int {
  first = offers.first() else return price
  discount = if first.deal is :percent_off(percent) { (price * percent + 50) / 100 } else { 0 }
  less_percents(price - discount, offers[1..])
}

spec fn multibuy_saving(deal: Deal, unit: Int, quantity: Int) -> Int {
  match deal {
    :free_units(group) => quantity / group.size * (group.size - group.paid) * unit
    :bundle(group) => quantity / group.size * max(group.size * unit - group.price, 0)
    else => 0
  }
}
