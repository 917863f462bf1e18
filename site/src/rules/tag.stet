// What a shelf tag says.
import ./days { Day }
import ./deal { Quantity }
import ./offer { Region }
import ./plan { Plan }
import ./product { Product }
import ./regular { is_regular, regular_price }
import ./savings { savings, taken_off }
import ./shelf { Sale }

// `regular_total` is the amount after "Antes", if the tag says that.
pub data Tag { sale: Sale, is_offer: Bool, regular_total: Int? }

pub fn shelf_tag(
  plan: Plan,
  product: Product,
  region: Region,
  day: Day,
  quantity: Quantity,
) -> Tag {
  spec list_price = product.price_on(day).amount
  claim result.sale == plan.shelf(product, region, day).sell(quantity)
  claim result.is_offer == (result.sale.total < list_price * quantity)

  spec is_asked_for = any i, offer in result.sale.offers {
    offer.shows_regular_price and taken_off(list_price, result.sale, i) > 0
  }

  claim (result.regular_total is not none)
    == (is_asked_for and is_regular(plan, product, region, day))

  // No tag shows a saving that isn't one, or makes it look larger than it is.
  claim if result.regular_total is some(before) {
    before == list_price * quantity and result.sale.total < before
  }

  shelf = plan.shelf(product, region, day)
  sale = shelf.sell(quantity)
  used = savings(shelf.list_price, sale)
  var tag = Tag { sale, is_offer: not used.is_empty(), regular_total: none }
  if used.any(saving => saving.offer.shows_regular_price) {
    tag.regular_total =
      regular_price(plan, product, region, day).map(price => Int(price) * quantity)
  }

  tag
}
