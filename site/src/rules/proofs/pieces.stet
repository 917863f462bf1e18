// Why nothing changes between two cuts.
part of pieces

proof fn uncut_is_uniform(offers: [Offer], products: [Product], piece: Span) {
  require every day in piece.first + 1..=piece.last { not is_cut(offers, products, day) }
  claim starts_no_price(products, piece)
  claim is_uniform(offers, products, piece)

  prove every product in products {
    every price in product.prices { is_cut(offers, products, price.from) }
  }
}
