import ./audit { clashes }
import ./fixtures { exception, march, offer, product, span }
import ./offer as offers { Offer }
import ./plan { Plan }

test "products that lose alike share their exceptions, however their days were cut" {
  deep = Offer {
    ..offer("deep", :percent_off(50), first: -3, last: 20),
    skus: ["Jabón", "Talco", "oil"],
  }

  plan = Plan {
    products: [
      product("Jabón", changes: [(5, 20_000), (8, 10_000)]),
      product("oil", changes: [(3, 20_000)]),
      product("Talco", changes: [(2, 9000), (5, 30_000), (8, 8000), (12, 9000)]),
    ],
    offers: [deep],
  }

  [clash] = clashes(plan, span(-9, 31)) else panic("there's one clash")
  expect exceptions_for(clash.losses, march(1)) == [
    exception(1, 4, skus: ["Jabón", "Talco"]),
    exception(1, 2, skus: ["oil"]),
    exception(8, 20, skus: ["Jabón", "Talco"]),
  ]
  expect exceptions_for(clash.losses, march(20)) == [exception(20, 20, skus: ["Jabón", "Talco"])]
  expect exceptions_for(clash.losses, march(21)) == []
}
