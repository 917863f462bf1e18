// Short ways to write the values that the rules' tests need.
import ./days { Day, Span }
import ./deal { Bundle, Deal, FreeUnits, Kind, Quantity }
import ./money { Centavos }
import ./offer { Offer, Region }
import ./product { ListPrice, Product }

// Day 1 is Monday 1 March 2027, and the count runs on past both ends of the month.
pub fn march(number: Int) -> Day { 20_877 + number }
pub fn span(first: Int, last: Int) -> Span { Span { first: march(first), last: march(last) } }

pub fn free_units(size: Quantity, paid: Quantity) -> Deal { :free_units(FreeUnits { size, paid }) }
pub fn bundle(size: Quantity, price: Centavos) -> Deal { :bundle(Bundle { size, price }) }

// An offer on soap in every region, which combines with anything. Its id is its name.
pub fn offer(name: Str, deal: Deal, first: Int = 1, last: Int = 10) -> Offer {
  Offer {
    id: name,
    name,
    owner: "Ana",
    span: span(first, last),
    deal,
    skus: ["soap"],
    regions: Region.all,
    stacks_with: Kind.all,
  }
}

pub fn exclusive(name: Str, deal: Deal) -> Offer { Offer { ..offer(name, deal), stacks_with: [] } }
pub fn with_antes(plain: Offer) -> Offer { Offer { ..plain, shows_regular_price: true } }
pub fn refusing(plain: Offer, id: Str) -> Offer { Offer { ..plain, never_with: [id] } }
pub fn names(offers: [Offer]) -> List<Text> { offers.map(it => it.name) }

// A product that costs $60, and has long sold for $100. Each change is a day and a new list price.
pub fn product(sku: Str, changes: List<(Int, Centavos)> = []) -> Product {
  first = ListPrice { from: march(-300), amount: 10_000 }
  later = changes.map(((day, amount)) => ListPrice { from: march(day), amount })
  Product { sku, name: sku, category: :toiletries, cost: 6000, prices: [first] + later }
}
