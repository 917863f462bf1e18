// The calendar's pieces, and a lane of prices for each product.
import ../rules/audit { product_pieces }
import ../rules/days { Span }
import ../rules/money { pesos }
import ../rules/prices { lowest_price }
import ../rules/product { Product }
import ../state/shown
import ../state/viewing
import ./placed { Placed }

// The cuts run down behind every lane.
pub view Cuts() {
  <div class="cuts" aria-hidden="true">
    for piece in shown.pieces key piece.first {
      <Placed span={piece} class.losing={shown.is_losing(piece)}/>
    }
  </div>
}

pub view PriceLanes() {
  for product in shown.plan.products {
    <div class="lane price-lane">
      <div class="lane-label">
        <span>{product.name}</span>
        <small>"Costs {pesos(product.cost)}"</small>
      </div>
      <div class="track">
        for piece in product_pieces(shown.plan, product, viewing.period) key piece.first {
          <PriceCell product={product} piece={piece}/>
        }
      </div>
    </div>
  }
}

view PriceCell(product: Product, piece: Span) {
  live price = lowest_price(shown.plan, product, viewing.regions, piece.first)
  live sale = @price.sale

  <Placed
    span={piece}
    class="cell"
    class.discounted={not @sale.offers.is_empty()}
    class.losing={@sale.is_below_cost()}
  >
    <div>
      if @sale.quantity > 1 { <small>"{@sale.quantity} for "</small> }
      <span>{pesos(@sale.total)}</span>
    </div>
  </Placed>
}
