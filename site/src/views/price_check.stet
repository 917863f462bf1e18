// Rings up one product on any day, in any region and quantity, and shows its shelf tag.
import time { Date }
import widgets/dialog
import ../rules/days { Day, date_of, day_of }
import ../rules/deal { Quantity }
import ../rules/money { pesos }
import ../rules/offer { Offer, Region, can_combine }
import ../rules/own_offers { OwnOffers }
import ../rules/product { Product }
import ../rules/savings { savings }
import ../rules/regular { regular_price, standing }
import ../rules/shelf { Sale, Shelf }
import ../rules/tag as tags { Tag, shelf_tag }
import ../state/shown
import ./receipt { Receipt }
import ./words { day_text, days_text, listed }

pub data Basket { sku: Text, region: Region, day: Day, quantity: Quantity }

pub view PriceCheck(basket: Basket, on.close) {
  var region = basket.region
  var date: Date? = date_of(basket.day)
  var units: Quantity? = basket.quantity

  product = shown.plan.product(basket.sku) else return

  <dialog.Dialog class="price-check" aria-label="Price check" on.close={on.close()}>
    <div class="stack">
      <h2>{product.name}</h2>
      <div class="fields">
        <label>"Units" <input type="number" min="1" max="999" value={edit @units}/></label>
        <label>
          "Bought in"
          <select value={edit @region}>
            for choice in Region.all { <option value={choice.name}>{choice.label}</option> }
          </select>
        </label>
        <label>"Bought on" <input type="date" value={edit @date}/></label>
      </div>
      if @date is some(date) and day_of(date) is some(day) and @units is some(quantity) {
        <Answer
          product={product}
          basket={Basket { sku: basket.sku, region: @region, day, quantity }}
        />
      } else {
        <p class="muted">"Enter a day, and from 1 to 999 units."</p>
      }
      <div class="row"><button class="end" on.click={on.close()}>"Close"</button></div>
    </div>
  </dialog.Dialog>
}

view Answer(product: Product, basket: Basket) {
  live shelf = shown.plan.shelf(product, basket.region, basket.day)
  live tag = shelf_tag(shown.plan, product, basket.region, basket.day, basket.quantity)
  live sale = @tag.sale
  live used = savings(@shelf.list_price, @sale).map(saving => saving.offer)
  live regular = regular_price(shown.plan, product, basket.region, basket.day)
  live stood = standing(OwnOffers(shown.plan, product), basket.region, basket.day)

  <div class="answer">
    <Receipt name={product.name} list_price={@shelf.list_price} sale={@sale}/>
    <ShelfTag tag={@tag}/>
  </div>
  <ul class="notes">
    for offer in @shelf.offers {
      if @used.has(offer) { continue }
      <li>{why_unused(offer, @shelf, @sale)}</li>
    }
    <li>
      "By {day_text(@stood.until)}, {pesos(@shelf.list_price)} has stood for {days_text(@stood.days)}, "
      if @regular is none {
        "short of the {shown.plan.standing_days} that a regular price needs."
      } else {
        "so it may be advertised as the regular price."
      }
    </li>
    if @tag.is_offer and @tag.saving is none {
      <li>
        "The tag can't say “Ahorras”, since that would advertise the list price as the regular one."
      </li>
    }
  </ul>
}

view ShelfTag(tag: Tag) {
  <figure class="tag" class.on-offer={tag.is_offer} lang="es" aria-label="Shelf tag">
    <figcaption>
      if tag.is_offer { "Oferta" } else { "Precio" }
    </figcaption>
    if tag.sale.quantity > 1 { <span>"{tag.sale.quantity} por"</span> }
    <strong>{pesos(tag.sale.total)}</strong>
    if tag.regular_total is some(amount) { <span>"Antes " <del>{pesos(amount)}</del></span> }
    if tag.saving is some(amount) { <span class="saving">"Ahorras {pesos(amount)}"</span> }
  </figure>
}

fn why_unused(offer: Offer, shelf: Shelf, sale: Sale) -> Text {
  title = "{offer.name} ({offer.deal.headline()})"
  if sale.quantity < offer.deal.size() { return "{title} needs {offer.deal.size()} units." }
  rivals = sale.offers.filter(it => it.id != offer.id and not can_combine(it, offer))
  if rivals.is_empty() { return "{title} wouldn't lower this price." }
  alone = pesos(shelf.total_with([offer], sale.quantity))
  "{title} can't combine with {listed(rivals.map(it => it.name))}, and comes to {alone} by itself."
}
