import random
import ../rules/fixtures { csv_header, march, product }

fn with_file(plan: Plan, text: Str) -> Plan { import_catalog(plan, text, march(1)).plan }

test "a price that comes back is kept, whichever row is first" {
  (cut, back) = ("SOAP,SOAP,toiletries,60,80,2027-03-05", "soap,SOAP,toiletries,60,100,2027-03-20")
  rows = each("{cut}\n{back}", "{back}\n{cut}")
  expect with_file(Plan { products: [product("SOAP")] }, "{csv_header}\n{rows}").products
    == [product("SOAP", changes: [(5, 8000), (20, 10_000)])]
}

test "a row replaces the price that starts on its day, and no other" {
  known = product("SOAP", changes: [(5, 8000), (20, 12_000)])
  rows = "SOAP,SOAP,toiletries,60,120,2027-03-05\nSOAP,SOAP,toiletries,60,90,2027-03-10"
  expect with_file(Plan { products: [known] }, "{csv_header}\n{rows}").products
    == [product("SOAP", changes: [(5, 12_000), (10, 9000), (20, 12_000)])]
}

test "a price that comes back is kept, even if its file comes before the cut's" {
  (cut, back) = ("SOAP,SOAP,toiletries,60,80,2027-03-05", "SOAP,SOAP,toiletries,60,100,2027-03-20")
  plan = with_file(Plan { products: [product("SOAP")] }, "{csv_header}\n{back}")
  expect with_file(plan, "{csv_header}\n{cut}").products
    == [product("SOAP", changes: [(5, 8000), (20, 10_000)])]
}

test "a product's cost and name come from its newest row, even if that's first" {
  rows = "SOAP,New,toiletries,80,110,2027-02-01\nSOAP,Old,toiletries,50,100,2026-06-01"
  soap = with_file(Plan {}, "{csv_header}\n{rows}").products[0]
  expect (soap.name, soap.cost) == ("New", 8000)
}

test "two rows that disagree about one day are refused, and an exact repeat isn't" {
  (soap, talc) = ("B1,Soap,baby,80,110,2027-02-01", "B1,Talc,baby,5,10,2027-02-01")
  expect with_file(Plan {}, "{csv_header}\n{soap}\n{talc}") fails Mistake {
    message: "B1 has two different rows for 2027-02-01.",
  }

  expect with_file(Plan {}, "{csv_header}\n{soap}\n{soap}")
    == with_file(Plan {}, "{csv_header}\n{soap}")
}

// There are few choices, so that rows often share a product, a day or a price.
fn random_row(edit rng: random.Rng) -> Text {
  (sku, category) = (["SOAP", "soap", "TALC"][rng.below(3)], Category.all[rng.below(2)].name)
  amounts = "{50 + rng.below(2)},{100 + rng.below(2)}"
  "{sku},Name {rng.below(2)},{category},{amounts},2027-03-0{1 + rng.below(6)}"
}

fn imported(rows: [Text]) -> List<Product>? {
  known = Plan { products: [product("SOAP", changes: [(3, 8000)])] }
  plan = with_file(known, "{csv_header}\n{rows.join("\n")}") catch _ { return none }
  plan.products
}

test "the order of a file's rows makes no difference" {
  var accepted = 0
  for seed in 0..500 {
    var rng = random.new(seed)
    var rows = List.filled_by(4, _ => random_row(edit rng))
    before = imported(rows)
    rng.shuffle(edit rows)
    expect imported(rows) == before
    if before is not none { accepted += 1 }
  }

  expect accepted > 200
}

test "a row finds its product, however either spells the SKU" {
  known = product(each("PAÑAL", "PAñAL", "pañal"))
  sku = each("PAÑAL", "pañal", "PAN\u{303}AL", "PAÑAL\u{a0}")
  row = "{sku},{known.name},toiletries,90,80,2027-03-05"
  expect with_file(Plan { products: [known] }, "{csv_header}\n{row}").products
    == [Product { ..product(known.sku, changes: [(5, 8000)]), cost: 9000 }]
}

test "a new SKU is spelled one way, and its accents count" {
  rows = ["pan\u{303}al\u{a0}", "PAÑAL", "panal"].map(sku => "{sku},Pañal,baby,60,80,2027-03-05")
  expect with_file(Plan {}, "{csv_header}\n{rows.join("\n")}").products.map(it => it.sku)
    == ["PAÑAL", "PANAL"]
}

test "today's cost is the newest that has started, or a higher one that's still to come" {
  var held = 0
  for seed in 0..500 {
    var rng = random.new(seed)
    (today, is_known) = (1 + rng.below(5), rng.below(4) > 0)
    drawn = [1, 2, 3, 4, 5].filter(_ => rng.below(2) == 0) + [6]
    costs = drawn.map(day => (day, 58 + rng.below(5)))
    var rows = costs.map(((day, cost)) => "SOAP,SOAP,baby,{cost},100,2027-03-0{day}")
    rng.shuffle(edit rows)
    plan = Plan { products: if is_known { [product("SOAP")] } else { [] } }
    found = import_catalog(plan, "{csv_header}\n{rows.join("\n")}", march(today))

    started = costs.filter(it => it.0 <= today).map(it => it.1)
    to_come = costs.filter(it => it.0 > today).map(it => it.1)
    in_turn = [started.last() else if is_known { 60 } else { 0 }] + to_come
    expect found.plan.products[0].cost == (in_turn.max() else 0) * 100
    expect found.costs_held == if in_turn == in_turn.sorted() { [] } else { [:not_yet] }
    held += found.costs_held.size
  }

  expect 100 < held < 400
}

test "a newer list price keeps a cost from falling, and changes nothing else that a file does" {
  var held = 0
  for seed in 0..500 {
    var rng = random.new(seed)
    (today, listed, newest) = (march(1 + rng.below(6)), 1 + rng.below(6), 1 + rng.below(6))
    days = [1, 2, 3, 4, 5].filter(day => day < newest and rng.below(2) == 0) + [newest]
    rows = days.map(day => "soap,SOAP,baby,{58 + rng.below(5)},100,2027-03-0{day}")

    // Another product's newer row makes no difference.
    text = "{csv_header}\n{rows.join("\n")}\nTALC,Talc,baby,5,10,2027-03-09"
    plain = import_catalog(Plan { products: [product("SOAP")] }, text, today)
    relisted = product("SOAP", changes: [(listed, 10_000)])
    found = import_catalog(Plan { products: [relisted] }, text, today)
    (cost, plain_cost) = (found.plan.products[0].cost, plain.plan.products[0].cost)
    if listed > newest and plain_cost < 6000 {
      expect cost == 6000 and found.costs_held == [:outdated]
      held += 1
    } else {
      expect cost == plain_cost and found.costs_held == plain.costs_held
    }

    expect days.all(day => found.plan.products[0].price_on(march(day)).from == march(day))
  }

  expect held > 30
}

test "a cost that isn't taken still has to be a sound one" {
  row = "SOAP,Soap,baby,0,100,2027-04-01"
  expect with_file(Plan { products: [product("SOAP")] }, "{csv_header}\n{row}") fails Mistake {
    message: "SOAP Soap: Enter the cost, from $0.01 to $1,000,000.",
  }
}
