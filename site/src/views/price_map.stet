// The calendar's pieces, and a lane of prices for each product.
import ../rules/days { Span }
import ../rules/money { pesos }
import ../rules/prices { lowest_price }
import ../rules/product { Product }
import ../rules/sweep { product_pieces }
import ../state/shown
import ../state/viewing
import ./placed { Placed }
import ./price_check { Basket, PriceCheck }
import ./words { span_text }

// The cuts run down behind every lane.
pub view Cuts() {
  <div class="cuts" aria-hidden="true">
    for piece in shown.pieces key piece.first {
      <Placed span={piece} class.losing={shown.is_losing(piece)}/>
    }
  </div>
}

pub view PriceLanes() {
  var checking: Basket? = none

  <div id="price-lanes">
    for product in shown.plan.products {
      <div class="lane price-lane">
        <div class="lane-label">
          <span>{product.name}</span>
          <small>"Costs {pesos(product.cost)}"</small>
        </div>
        <div class="track">
          for piece in product_pieces(shown.plan, product, viewing.period) key piece.first {
            <PriceCell product={product} piece={piece} on.check={@checking = value}/>
          }
        </div>
      </div>
    }
  </div>
  if @checking is some(basket) {
    <PriceCheck key={basket.sku} basket={basket} on.close={@checking = none}/>
  }
}

view PriceCell(product: Product, piece: Span, on.check: Basket) {
  live price = lowest_price(shown.plan, product, viewing.regions, piece.first)
  live sale = @price.sale
  live group = if @sale.quantity > 1 { "{@sale.quantity} for " } else { "" }
  live warning = if @sale.is_below_cost() { ", below cost" } else { "" }
  live summary = "{product.name}, {span_text(piece)}: {@group}{pesos(@sale.total)}{@warning}"
  live basket = Basket {
    sku: product.sku,
    region: @price.regions[0],
    day: piece.first,
    quantity: @sale.quantity,
  }

  <Placed
    span={piece}
    class="cell"
    class.discounted={@sale.total < product.price_on(piece.first).amount * @sale.quantity}
    class.losing={@sale.is_below_cost()}
  >
    <button class="plain" aria-label={@summary} data-tip={@summary} on.click={on.check(@basket)}>
      if @sale.quantity > 1 { <small>{@group}</small> }
      <span>{pesos(@sale.total)}</span>
    </button>
  </Placed>
}
