// What one offer does to a price.
import json { Json }
import ./money { Centavos, short_pesos }

pub type Percent = Int where 1 <= it <= 100
pub type Quantity = Int where 1 <= it <= 999

// The till applies discounts in the order of these rows.
pub table Kind  | label: Str      | plural: Str {
  special_price | "Special price" | "Special prices"
  percent_off   | "Percent off"   | "Percents off"
  pesos_off     | "Pesos off"     | "Pesos off"
  multibuy      | "Multibuy"      | "Multibuys"
}

// Such as 3×2, where the shopper takes three and pays for two.
pub data FreeUnits { size: Quantity, paid: Quantity } where paid < size

// Such as 2 for $99.
pub data Bundle { size: Quantity, price: Centavos } where size >= 2

pub type Deal =
  | special_price(Centavos)
  | percent_off(Percent)
  | pesos_off(Centavos)
  | free_units(FreeUnits)
  | bundle(Bundle)

pub Kind is Json
pub Deal is Json

pub fn Deal.kind(self) -> Kind {
  claim match result {
    :special_price => self is :special_price(_)
    :percent_off => self is :percent_off(_)
    :pesos_off => self is :pesos_off(_)
    :multibuy => self is :free_units(_) | :bundle(_)
  }

  match self {
    :special_price(_) => :special_price
    :percent_off(_) => :percent_off
    :pesos_off(_) => :pesos_off
    :free_units(_) | :bundle(_) => :multibuy
  }
}

// How many units a shopper has to take to get the deal.
pub fn Deal.size(self) -> Quantity {
  match self {
    :free_units(group) => group.size
    :bundle(group) => group.size
    else => 1
  }
}

pub fn Deal.headline(self) -> Text {
  match self {
    :special_price(price) => "Now {short_pesos(price)}"
    :percent_off(percent) => "{percent}% off"
    :pesos_off(amount) => "{short_pesos(amount)} off"
    :free_units(group) => "{group.size}×{group.paid}"
    :bundle(group) => "{group.size} for {short_pesos(group.price)}"
  }
}

fn less_percent(price: Centavos, percent: Percent) -> Centavos {
  // It's the nearest centavo to the exact price, and a half goes to the shopper.
  claim -50 <= result * 100 - price * (100 - percent) < 50
  claim result <= price

  (price * (100 - percent) + 49) / 100
}

// What one unit costs after the deal. A multibuy leaves that alone.
pub fn Deal.unit_price(self, price: Centavos) -> Centavos {
  claim result <= price
  claim match self {
    :special_price(special) => result == if special < price { special } else { price }
    :percent_off(percent) => -50 <= result * 100 - price * (100 - percent) < 50
    :pesos_off(amount) => if amount < price { price - result == amount } else { result == 0 }
    :free_units(_) | :bundle(_) => result == price
  }

  match self {
    :special_price(special) => min(price, special)
    :percent_off(percent) => less_percent(price, percent)
    :pesos_off(amount) => max(price - amount, 0)
    :free_units(_) | :bundle(_) => price
  }
}

// What several units cost. Those left over after a multibuy's full groups pay the unit price.
pub fn Deal.charge(self, unit: Centavos, quantity: Quantity) -> Int {
  claim result >= 0

  // Each full group saves what the poster says, and nothing else is taken off.
  claim unit * quantity - result == match self {
    :free_units(group) => quantity / group.size * (group.size - group.paid) * unit
    :bundle(group) => quantity / group.size * (group.size * unit - group.price)
    else => 0
  }

  group_price: Int = match self {
    :free_units(group) => unit * group.paid
    :bundle(group) => group.price
    else => unit
  }

  quantity / @size() * group_price + quantity % @size() * unit
}
