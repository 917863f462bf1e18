// What a shelf tag says.
import ./days { Day }
import ./deal { Quantity }
import ./offer { Region }
import ./plan { Plan }
import ./product { Product }
import ./regular { is_regular, regular_price }
import ./savings { savings, taken_off }
import ./shelf { Sale }

// `regular_total` is the amount after "Antes", and `saving` the one after "Ahorras", if the tag
// says those.
pub data Tag { sale: Sale, is_offer: Bool, regular_total: Int?, saving: Int? }

pub fn shelf_tag(
  plan: Plan,
  product: Product,
  region: Region,
  day: Day,
  quantity: Quantity,
) -> Tag {
  spec list_price = product.price_on(day).amount
  claim result.sale == plan.shelf(product, region, day).sell(quantity)
  claim result.is_offer == (result.sale.total < list_price * quantity)

  spec is_asked_for = any i, offer in result.sale.offers {
    offer.shows_regular_price and taken_off(list_price, result.sale, i) > 0
  }

  claim (result.regular_total is not none)
    == (is_asked_for and is_regular(plan, product, region, day))

  // No tag shows a saving that isn't one, or makes it look larger than it is.
  claim if result.regular_total is some(before) {
    before == list_price * quantity and result.sale.total < before
  }

  // A saving advertises the list price as the regular one, so that has to have stood too.
  claim (result.saving is not none)
    == (result.sale.total < list_price * quantity and is_regular(plan, product, region, day))

  claim if result.saving is some(saved) { saved == list_price * quantity - result.sale.total }

  // A shopper who checks the saving against the receipt, or against "Antes", finds it true.
  claim if result.saving is some(saved) {
    saved > 0 and saved == savings(list_price, result.sale).sum(it => it.amount)
  }

  claim if result.regular_total is some(before) { result.saving == before - result.sale.total }

  shelf = plan.shelf(product, region, day)
  sale = shelf.sell(quantity)
  used = savings(shelf.list_price, sale)
  var tag = Tag { sale, is_offer: not used.is_empty(), regular_total: none, saving: none }
  if tag.is_offer and regular_price(plan, product, region, day) is some(price) {
    before = Int(price) * quantity
    tag.saving = before - sale.total
    if used.any(saving => saving.offer.shows_regular_price) { tag.regular_total = before }
  }

  tag
}
