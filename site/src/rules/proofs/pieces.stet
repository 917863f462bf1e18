// Why nothing changes between two cuts. Each day is like the one before it.
part of pieces

proof fn uncut_is_uniform(offers: [Offer], products: [Product], piece: Span) {
  require every day in piece.first + 1..=piece.last { not is_cut(offers, products, day) }
  claim starts_no_price(products, piece)
  claim is_uniform(offers, products, piece)

  prove every product in products {
    every price in product.prices { is_cut(offers, products, price.from) }
  }

  prove every offer in offers {
    every day in piece.first..=piece.last {
      offer.span.has(day) == offer.span.has(piece.first)
        and (not offer.span.has(day) or has_same_exceptions(offer, day, piece.first))
    }
  } by {
    offer_stays(offer, piece.first, day)
  }
}

proof fn offer_stays(offer: Offer, first: Day, day: Day) {
  require first <= day and every between in first + 1..=day { not cuts_at(offer, between) }
  claim offer.span.has(day) == offer.span.has(first)
  claim not offer.span.has(day) or has_same_exceptions(offer, day, first)

  if first < day { offer_stays(offer, first, day - 1) }
}
