// Reads the amounts and dates that people type into forms.
import time { Date }
import ../rules/days { Day, day_of }
import ../rules/money { Centavos }

pub type Pesos = Decimal(2)
pub data Mistake { message: Text }

pub fn read_amount(typed: Pesos?, what: Str) -> Centavos {
  if typed is some(pesos) and Centavos.of(pesos.units) is some(amount) and amount > 0 {
    return amount
  }

  fail Mistake { message: "Enter {what}, from $0.01 to $1,000,000." }
}

pub fn read_day(typed: Date?, what: Str) -> Day {
  if typed is some(date) and day_of(date) is some(day) { return day }
  fail Mistake { message: "Enter {what}, in a year from 2000 to 2099." }
}
