import test_tabs { BrowserTab, css, open_tab }
import ../rules/deal { Deal }
import ../rules/fixtures {
  bundle, except, exception, free_units, march, offer, product, refusing, with_antes,
}
import ../rules/offer as offers { Offer }
import ../rules/plan { Plan }
import ../rules/product as products { ListPrice, Product }
import ./helpers { open_plan, tag }

with test_tabs

test "a price opens as its receipt, in a region that has it" {
  tab = open_tab("/")
  tab.click("Toallitas húmedas, 15–17 Mar: 3 for $87.84, below cost")
  expect tab.value("Bought in") == "occidente"
  expect tab.texts(css("dialog dd"))
    == ["$164.70", "−$32.94", "−$43.92", "$87.84", "$93.60", "−$5.76"]
  expect tag(tab) == "Oferta 3 por $87.84 Antes $164.70 Ahorras $76.86"
  tab.type("Bought in", "Noreste")
  expect tag(tab) == "Oferta 3 por $109.80 Ahorras $54.90"
  tab.type("Units", "")
  expect tab.is_visible("Enter a day, and from 1 to 999 units.")
}

test "it says why an offer that's running wasn't used" {
  tab = open_tab("/")
  tab.click("Pasta dental, 8–11 Mar: 2 for $69.00")
  expect tab.texts(css(".notes li"))[0]
    == "Semana de higiene (15% off) can't combine with Sonrisa sana, and comes to $72.24 by itself."
  tab.type("Units", "3")
  expect tag(tab) == "Oferta 3 por $108.36 Ahorras $19.14"
  tab.type("Units", "1")
  expect tab.texts(css(".notes li"))[0] == "Sonrisa sana (2 for $69) needs 2 units."
}

test "a tag has no “Antes” or saving from a price that's too new, though its offer asks" {
  tab = open_tab("/")
  tab.click("Shampoo anticaspa, 27 Mar – 5 Apr: $79.00")
  expect tag(tab) == "Oferta $79.00"
  expect tab.texts(css(".notes li")) == [
    "By 27 Mar, $109.00 has stood for 8 days, short of the 14 that a regular price needs.",
    "The tag can't say “Ahorras”, since that would advertise the list price as the regular one.",
  ]
  tab.type("Bought on", "2027-04-06")
  expect tag(tab) == "Precio $109.00" and tab.count(css(".notes li")) == 1
}

const august = march(-211)

const jabon = Product {
  ..product("Jabón"),
  cost: 4000,
  prices: [ListPrice { from: august, amount: 10_000 }],
}

fn deal_of(name: Str, deal: Deal) -> Offer { offer(name, deal, first: 2, last: 9) }

// Puts the offers on this product, and checks the price of one unit in Centro on 5 March.
fn open_check(running: [Offer], item: Product = jabon) -> BrowserTab {
  tab = open_plan(Plan {
    products: [item],
    offers: running.map(it => Offer { ..it, skus: [item.sku] }),
  })

  tab.press_in(css(".cell:first-child button"), "enter")
  tab.type("Bought in", "Centro")
  tab.type("Bought on", "2027-03-05")
  tab.type("Units", "1")
  tab
}

fn tag_for(tab: BrowserTab, units: Int) -> Text {
  tab.type("Units", "{units}")
  tag(tab)
}

test "the saving comes after “Antes”, and follows the units and the day" {
  tab = open_check([with_antes(deal_of("Marzo", :percent_off(20)))])
  expect tag(tab) == "Oferta $80.00 Antes $100.00 Ahorras $20.00"
  expect tab.count(css(".notes li")) == 1
  expect tag_for(tab, 3) == "Oferta 3 por $240.00 Antes $300.00 Ahorras $60.00"
  for day in ["2027-03-01", "2027-03-10"] {
    tab.type("Bought on", day)
    expect tag_for(tab, 1) == "Precio $100.00"
  }
}

test "the saving is one amount for the offers used, though none asks for “Antes”" {
  (a, b) = (deal_of("A", :percent_off(25)), deal_of("B", :percent_off(25)))
  if each(true, false) {
    expect tag(open_check([a, b])) == "Oferta $56.25 Ahorras $43.75"
  } else {
    expect tag(open_check([refusing(a, "B"), b])) == "Oferta $75.00 Ahorras $25.00"
  }
}

test "a special price above the list price takes nothing off, and the notes say so" {
  tab = open_check([deal_of("A", :special_price(12_000)), deal_of("B", :percent_off(10))])
  expect tag(tab) == "Oferta $90.00 Ahorras $10.00"
  [unused, stood] = tab.texts(css(".notes li")) else panic("there are two notes")
  expect unused == "A (Now $120) wouldn't lower this price."
  expect stood.ends_with("so it may be advertised as the regular price.")
}

test "a multibuy saves on its full groups alone" {
  tab = open_check([deal_of("Trío", free_units(3, 2))])
  expect tag_for(tab, 2) == "Precio 2 por $200.00"
  expect tag_for(tab, 3) == "Oferta 3 por $200.00 Ahorras $100.00"
  expect tag_for(tab, 4) == "Oferta 4 por $300.00 Ahorras $100.00"
  expect tag_for(tab, 999) == "Oferta 999 por $66,600.00 Ahorras $33,300.00"
}

test "the saving is rounded on each unit, as the price is" {
  crema = Product {
    ..product("Crema"),
    cost: 1000,
    prices: [ListPrice { from: august, amount: 1990 }],
  }

  tab = open_check([deal_of("Quince", :percent_off(15))], item: crema)
  expect tag(tab) == "Oferta $16.91 Ahorras $2.99"
  expect tag_for(tab, 7) == "Oferta 7 por $118.37 Ahorras $20.93"
}

test "the saving is what really comes off, from a centavo to the whole price" {
  cases: List<(Deal, Text)> = [
    (:pesos_off(1), "Oferta $99.99 Ahorras $0.01"),
    (:pesos_off(15_000), "Oferta $0.00 Ahorras $100.00"),
    (:special_price(8500), "Oferta $85.00 Ahorras $15.00"),
    (:special_price(10_000), "Precio $100.00"),
    (:special_price(12_000), "Precio $100.00"),
  ]
  (deal, expected) = cases[each(0..5)]
  expect tag(open_check([deal_of("Marzo", deal)])) == expected
}

test "the saving is from the list price of the tag's day" {
  later = [
    ListPrice { from: march(-58), amount: 12_000 },
    ListPrice { from: march(32), amount: 13_000 },
  ]
  raised = Product { ..jabon, prices: jabon.prices + later }
  tab = open_check([deal_of("Par", bundle(2, 20_000))], item: raised)
  expect tag_for(tab, 2) == "Oferta 2 por $200.00 Ahorras $40.00"
  expect tag_for(tab, 5) == "Oferta 5 por $520.00 Ahorras $80.00"
}

test "there's no saving in a region that's left out" {
  tab = open_check([
    except(deal_of("Marzo", :percent_off(20)), [exception(5, 9, regions: [:centro])]),
  ])
  expect tag(tab) == "Precio $100.00"
  tab.type("Bought in", "Sureste")
  expect tag(tab) == "Oferta $80.00 Ahorras $20.00"
}

test "on a phone, a large saving fits on one line of the tag, and is smaller than the price" {
  dearest = Product { ..jabon, prices: [ListPrice { from: august, amount: 100_000_000 }] }
  tab = open_check([with_antes(deal_of("Trío", free_units(3, 2)))], item: each(jabon, dearest))
  tab.resize(360, 740)
  tab.type("Units", "999")
  (card, price, saving) = (
    tab.bounding_box(css(".tag")),
    tab.bounding_box(css(".tag strong")),
    tab.bounding_box(css(".tag .saving")),
  )

  expect card.x >= 0.0 and card.x + card.width <= 360.0 and saving.height < price.height
  expect not tab.overflows_horizontally(css(".tag"))
  expect not tab.overflows_horizontally(css(".tag .saving"))
}
