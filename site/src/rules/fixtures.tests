// Short ways to write the values that tests need. Their products are Jabón and Talco.
import random
import ./days { Day, Span }
import ./deal { Bundle, Deal, FreeUnits, Kind, Percent, Quantity }
import ./exception { Exception }
import ./money { Centavos }
import ./offer { Offer, Region }
import ./plan { Plan }
import ./product { ListPrice, Product }

// Day 1 is Monday 1 March 2027, and the count runs on past both ends of the month.
pub fn march(number: Int) -> Day { 20_877 + number }
pub fn span(first: Int, last: Int) -> Span { Span { first: march(first), last: march(last) } }

pub fn free_units(size: Quantity, paid: Quantity) -> Deal { :free_units(FreeUnits { size, paid }) }
pub fn bundle(size: Quantity, price: Centavos) -> Deal { :bundle(Bundle { size, price }) }

// A product that costs $60, and has long sold for $100. Each change is a day and a new list price.
pub fn product(sku: Str, changes: List<(Int, Centavos)> = []) -> Product {
  first = ListPrice { from: march(-300), amount: 10_000 }
  later = changes.map(((day, amount)) => ListPrice { from: march(day), amount })
  Product { sku, name: sku, category: :toiletries, cost: 6000, prices: [first] + later }
}

// The catalog in which Talco costs only $40, so that an offer may lose on Jabón alone.
pub fn jabon_and_talco(offers: List<Offer>) -> Plan {
  Plan { products: [product("Jabón"), Product { ..product("Talco"), cost: 4000 }], offers }
}

pub const csv_header = "sku,name,category,cost,price,since"

// An offer on Jabón in every region, which combines with anything. Its id is its name.
pub fn offer(name: Str, deal: Deal, first: Int = 1, last: Int = 10) -> Offer {
  Offer {
    id: name,
    name,
    owner: "Ana",
    span: span(first, last),
    deal,
    skus: ["Jabón"],
    regions: Region.all,
    stacks_with: Kind.all,
  }
}

pub fn on_jabon(name: Str, percent: Percent, first: Int, last: Int) -> Offer {
  offer(name, :percent_off(percent), first: first, last: last)
}

pub fn on_both(name: Str, percent: Percent, first: Int, last: Int) -> Offer {
  Offer { ..on_jabon(name, percent, first, last), skus: ["Jabón", "Talco"] }
}

pub fn exclusive(name: Str, deal: Deal) -> Offer { Offer { ..offer(name, deal), stacks_with: [] } }
pub fn with_antes(plain: Offer) -> Offer { Offer { ..plain, shows_regular_price: true } }
pub fn refusing(plain: Offer, id: Str) -> Offer { Offer { ..plain, never_with: [id] } }
pub fn names(offers: [Offer]) -> List<Text> { offers.map(it => it.name) }

// With no products or no regions named, it's for all of them.
pub fn exception(
  first: Int,
  last: Int,
  skus: List<Text> = [],
  regions: List<Region> = [],
) -> Exception {
  Exception {
    span: span(first, last),
    skus: if skus.is_empty() { :all } else { :only(skus) },
    regions: if regions.is_empty() { :all } else { :only(regions) },
  }
}

pub fn except(plain: Offer, exceptions: List<Exception>) -> Offer { Offer { ..plain, exceptions } }

// Up to three short ones, which start on some of these days.
pub fn random_exceptions(
  edit rng: random.Rng,
  skus: [Text],
  from: Int,
  to: Int,
) -> List<Exception> {
  List.filled_by(rng.below(4), _ => {
    first = from + rng.below(to - from + 1)
    named = skus.filter(_ => rng.below(2) == 0)
    regions = Region.all.filter(_ => rng.below(3) == 0)
    exception(first, first + rng.below(3), skus: named, regions: regions)
  })
}

// Where an offer runs, for the slow models. It shares no code with the rules.
pub fn runs_in_model(planned: Offer, sku: Str, region: Region, day: Int) -> Bool {
  for left_out in planned.exceptions {
    if day < left_out.span.first or day > left_out.span.last { continue }
    if left_out.skus is :only(skus) and not skus.has(sku) { continue }
    if left_out.regions is :only(regions) and not regions.has(region) { continue }
    return false
  }

  planned.span.first <= day <= planned.span.last
    and planned.skus.has(sku)
    and planned.regions.has(region)
}
