// A product's prices across the regions, as the page lists them.
import ./days { Day }
import ./losses { never_loses, telling_sales, telling_sales_are_enough }
import ./offer { Region }
import ./plan { Plan }
import ./product { Product }
import ./shelf { Sale, Shelf }
import ./sweep { is_safe }

// A sale, and the regions where it's just the same.
pub data Price { sale: Sale, regions: List<Region> }

pub spec fn Price.is_charged(
  self,
  plan: Plan,
  product: Product,
  among: [Region],
  day: Day,
) -> Bool {
  @regions.size > 0 and every region in @regions {
    among.has(region) and plan.shelf(product, region, day).is_fair(@sale)
  }
}

// The price of one unit, and of each multibuy's group where that's better than buying singly.
pub fn prices(plan: Plan, product: Product, regions: [Region], day: Day) -> List<Price> {
  claim every price in result { price.is_charged(plan, product, regions, day) }
  claim has_loss(result) or regions.all(region => is_safe(plan, product, region, day))

  var found = List<Price>()
  for i, region in regions {
    invariant has_loss(found) or regions[..i].all(done => is_safe(plan, product, done, day))

    spec had_loss = has_loss(found)
    sales = listed_sales(plan.shelf(product, region, day))
    for j, sale in sales {
      invariant if had_loss or sales[..j].any(it => it.is_below_cost()) { has_loss(found) }

      if edit found.first_where(price => price.sale == sale) is some(price) {
        price.regions.push(region)
      } else {
        found.push(Price { sale, regions: [region] })
      }
    }
  }

  found.sorted_by(price => price.sale.quantity)
}

pub spec fn has_loss(found: [Price]) -> Bool { found.any(price => price.sale.is_below_cost()) }

fn listed_sales(shelf: Shelf) -> List<Sale> {
  claim every sale in result { shelf.is_fair(sale) }
  claim result.any(sale => sale.is_below_cost()) or never_loses(shelf)

  sales = telling_sales(shelf)
  proof telling_sales_are_enough(shelf, sales)
  sales.filter(it => it.quantity == 1 or it.earns_less_than(sales[0]))
}

// The price that leaves the chain least on each unit.
pub fn lowest_price(plan: Plan, product: Product, regions: [Region], day: Day) -> Price {
  require regions.size > 0
  claim result.is_charged(plan, product, regions, day)

  // A lane is red wherever any basket loses money.
  claim result.sale.is_below_cost() or regions.all(region => is_safe(plan, product, region, day))

  all = prices(plan, product, regions, day)
  all.first_where(price => not all.any(other => other.sale.earns_less_than(price.sale)))
    else panic("every region has a price")
}
