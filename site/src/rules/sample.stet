// The made-up plan that a first visit opens with.
import ./days { Day, Span, nearest_day }
import ./deal { Bundle, FreeUnits, Kind }
import ./money { Centavos }
import ./offer { Offer, Region }
import ./plan { Plan }
import ./product { Category, ListPrice, Product }

table Stock  | sku: Str | title: Str               | category: Category | price: Centavos | cost: Centavos {
  diapers    | "B101"   | "Pañales etapa 3"        | :baby              | 28_900          | 17_800
  newborn    | "B102"   | "Pañales recién nacido"  | :baby              | 11_950          | 6100
  wipes      | "B103"   | "Toallitas húmedas"      | :baby              | 5490            | 3120
  ointment   | "B104"   | "Pomada de zinc"         | :baby              | 13_200          | 8450
  shampoo    | "H201"   | "Shampoo anticaspa"      | :toiletries        | 9800            | 5800
  toothpaste | "H202"   | "Pasta dental"           | :toiletries        | 4250            | 2480
  deodorant  | "H203"   | "Desodorante roll-on"    | :toiletries        | 4990            | 2700
  sunscreen  | "H204"   | "Protector solar FPS 50" | :toiletries        | 24_900          | 16_200
}

pub fn sample_plan(monday: Day) -> Plan {
  Plan { products: Stock.all.map(stock => product(stock, monday)), offers: offers(monday) }
}

fn product(stock: Stock, monday: Day) -> Product {
  var prices: List<ListPrice> = [ListPrice { from: nearest_day(monday - 180), amount: stock.price }]
  if stock == :shampoo {
    prices.push(ListPrice { from: nearest_day(monday + 18), amount: 10_900 })
  }

  Product { sku: stock.sku, name: stock.title, category: stock.category, cost: stock.cost, prices }
}

fn skus(stocks: [Stock]) -> List<Text> { stocks.map(stock => "{stock.sku}") }

// Monday is day 1.
fn days(monday: Day, first: Int, last: Int) -> Span {
  Span { first: nearest_day(monday + first - 1), last: nearest_day(monday + last - 1) }
}

fn offers(monday: Day) -> List<Offer> {
  [
    Offer {
      id: "sample-1",
      name: "Maratón de pañales",
      owner: "Lucía",
      span: days(monday, 3, 17),
      deal: :free_units(FreeUnits { size: 3, paid: 2 }),
      skus: skus([:diapers, :newborn, :wipes]),
      regions: Region.all,
      stacks_with: Kind.all,
    },
    Offer {
      id: "sample-2",
      name: "Quincena del bebé",
      owner: "Diego",
      span: days(monday, 15, 26),
      deal: :percent_off(20),
      skus: skus([:diapers, :newborn, :wipes, :ointment]),
      regions: [:occidente, :centro],
      stacks_with: Kind.all,
      shows_regular_price: true,
    },
    Offer {
      id: "sample-3",
      name: "Sonrisa sana",
      owner: "Marisol",
      span: days(monday, 3, 11),
      deal: :bundle(Bundle { size: 2, price: 6900 }),
      skus: skus([:toothpaste]),
      regions: Region.all,
      stacks_with: Kind.all,
    },
    Offer {
      id: "sample-4",
      name: "Semana de higiene",
      owner: "Andrés",
      span: days(monday, 8, 14),
      deal: :percent_off(15),
      skus: skus([:shampoo, :toothpaste, :deodorant]),
      regions: Region.all,
      stacks_with: [],
    },
    Offer {
      id: "sample-5",
      name: "Cupón de la app",
      owner: "Andrés",
      span: days(monday, 22, 32),
      deal: :pesos_off(3000),
      skus: skus([:diapers, :sunscreen]),
      regions: Region.all,
      stacks_with: [:percent_off],
    },
    Offer {
      id: "sample-6",
      name: "Días de playa",
      owner: "Marisol",
      span: days(monday, 29, 40),
      deal: :percent_off(25),
      skus: skus([:sunscreen]),
      regions: [:noroeste, :sureste],
      stacks_with: Kind.all,
      shows_regular_price: true,
    },
    Offer {
      id: "sample-7",
      name: "Adiós caspa",
      owner: "Lucía",
      span: days(monday, 27, 36),
      deal: :special_price(7900),
      skus: skus([:shampoo]),
      regions: Region.all,
      stacks_with: [],
      shows_regular_price: true,
    },
  ]
}
