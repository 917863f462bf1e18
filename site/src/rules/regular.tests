import ./fixtures { except, exception, march, offer, product }

const sale = offer("sale", :percent_off(10), first: 20, last: 25)

fn regular_on(day: Int, offers: [Offer], jabon: Product = product("Jabón")) -> Centavos? {
  regular_price(Plan { products: [jabon], offers, standing_days: 14 }, jabon, :centro, march(day))
}

test "a new list price is regular once it has stood for fourteen days, and not thirteen" {
  expect regular_on(20, [sale], jabon: product("Jabón", changes: [(6, 12_000)])) == 12_000
  expect regular_on(20, [sale], jabon: product("Jabón", changes: [(7, 12_000)])) is none
}

test "days on offer don't count toward it" {
  expect regular_on(25, [sale], jabon: product("Jabón", changes: [(7, 12_000)])) is none
}

test "a price that's raised during an offer stops being regular" {
  jabon = product("Jabón", changes: [(22, 12_000)])
  expect regular_on(21, [sale], jabon: jabon) == 10_000
  expect regular_on(22, [sale], jabon: jabon) is none
}

test "the count starts again after an offer, but only in that offer's regions" {
  earlier = offer("earlier", :percent_off(5), first: 1, last: 6)
  expect regular_on(20, [sale, offer("earlier", :percent_off(5), first: 1, last: 5)]) == 10_000
  expect regular_on(20, [sale, earlier]) is none
  expect regular_on(20, [sale, Offer { ..earlier, regions: [:sureste] }]) == 10_000
  expect regular_on(39, [sale]) is none
  expect regular_on(40, [sale]) == 10_000
}

test "offers with no gap between them are one promotion" {
  expect regular_on(22, [sale, offer("earlier", :percent_off(5), last: 19)]) == 10_000
  expect regular_on(22, [sale, offer("earlier", :percent_off(5), last: 18)]) is none
}

test "no price is regular before its history begins" { expect regular_on(-400, []) is none }

test "a price that's listed again goes on standing" {
  expect regular_on(20, [sale], jabon: product("Jabón", changes: [(15, 10_000)])) == 10_000
  expect regular_on(23, [sale], jabon: product("Jabón", changes: [(22, 10_000)])) == 10_000
}

test "a price that changes and comes back starts its count again" {
  jabon = product("Jabón", changes: [(21, 12_000), (22, 10_000)])
  expect regular_on(23, [sale], jabon: jabon) is none
}

test "days that are left out end a promotion, and count toward the next" {
  month = offer("month", :percent_off(25), first: 2, last: 31)
  expect regular_on(24, [except(month, [exception(10, 23)])]) == 10_000
  expect regular_on(24, [except(month, [exception(10, 22)])]) is none
  expect regular_on(24, [except(month, [exception(15, 23), exception(10, 16)])]) == 10_000
  expect regular_on(24, [except(month, [exception(10, 22, regions: [:sureste])])]) == 10_000
  expect regular_on(24, [except(month, [exception(10, 22, skus: ["Talco"])])]) == 10_000
}

test "another offer that fills an exception's days keeps the promotion going" {
  month = except(offer("month", :percent_off(25), first: 2, last: 31), [exception(13, 14)])
  expect regular_on(20, [month, offer("flash", :percent_off(25), first: 13, last: 14)]) == 10_000
}
