// A product's prices across the regions, as the page lists them.
import ./days { Day }
import ./losses { telling_sales }
import ./offer { Region }
import ./plan { Plan }
import ./product { Product }
import ./shelf { Sale }

// A sale, and the regions where it's just the same.
pub data Price { sale: Sale, regions: List<Region> }

// The price of one unit, and of each multibuy's group where that's better than buying singly.
pub fn prices(plan: Plan, product: Product, regions: [Region], day: Day) -> List<Price> {
  var found = List<Price>()
  for region in regions {
    sales = telling_sales(plan.shelf(product, region, day))
    for sale in sales.filter(it => it.quantity == 1 or it.earns_less_than(sales[0])) {
      if edit found.first_where(price => price.sale == sale) is some(price) {
        price.regions.push(region)
      } else {
        found.push(Price { sale, regions: [region] })
      }
    }
  }

  found.sorted_by(price => price.sale.quantity)
}

// The price that leaves the chain least on each unit.
pub fn lowest_price(plan: Plan, product: Product, regions: [Region], day: Day) -> Price {
  require regions.size > 0

  all = prices(plan, product, regions, day)
  all.first_where(price => not all.any(other => other.sale.earns_less_than(price.sale)))
    else panic("every region has a price")
}
