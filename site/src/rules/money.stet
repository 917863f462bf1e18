// Money is counted in whole centavos, so no sum is ever approximate.

// A price, a cost or a discount for one unit, up to a million pesos.
pub type Centavos = Int where 0 <= it <= 100_000_000

// Writes an amount as a Mexican shelf does, as in "$1,234.50".
pub fn pesos(centavos: Int) -> Text {
  sign = if centavos < 0 { "−" } else { "" }
  "{sign}${(centavos.abs() / 100).with_commas()}.{(centavos.abs() % 100).zero_pad(2)}"
}

expect pesos(123_450) == "$1,234.50"
expect pesos(0) == "$0.00"
expect pesos(-5) == "−$0.05"

test "an amount that's written has every centavo" (centavos: i32) {
  written = pesos(centavos)
  digits = written.replace("−", "-").replace("$", "").replace(",", "").replace(".", "")
  expect digits.to_int() == Int(centavos) and written.find('.') == written.size - 3
}

// The same without ".00", for an offer's headline.
pub fn short_pesos(centavos: Int) -> Text {
  full = pesos(centavos)
  full.strip_suffix(".00") else full
}

expect short_pesos(10_000) == "$100"
expect short_pesos(4990) == "$49.90"
