// Cuts the calendar into pieces, within each of which no price changes.
import ./days { Day, Span }
import ./offer { Offer }
import ./product { Product }

part proofs/pieces

// Whether an offer cuts the calendar just before this day, or a list price starts on it.
pub spec fn is_cut(offers: [Offer], products: [Product], day: Int) -> Bool {
  offers.any(offer => cuts_at(offer, day))
    or products.any(product => product.prices.any(price => price.from == day))
}

// The offer, or an exception within its days, has just one of this day and the day before.
spec fn cuts_at(offer: Offer, day: Int) -> Bool {
  offer.span.has(day) != offer.span.has(day - 1)
    or (offer.span.has(day) and not has_same_exceptions(offer, day, day - 1))
}

pub spec fn has_same_exceptions(offer: Offer, day: Int, other: Int) -> Bool {
  offer.exceptions.all(it => it.span.has(day) == it.span.has(other))
}

// Whether each day of a piece has the same offers, exceptions and list prices as its first.
pub spec fn is_uniform(offers: [Offer], products: [Product], piece: Span) -> Bool {
  every day in piece.first..=piece.last {
    offers.all(offer => offer.span.has(day) == offer.span.has(piece.first))
      and offers.all(
        offer => not offer.span.has(day) or has_same_exceptions(offer, day, piece.first)
      )
      and products.all(product => product.price_on(day) == product.price_on(piece.first))
  }
}

// Even a product's first price makes a cut, though it's taken to apply before its day too.
pub spec fn starts_no_price(products: [Product], piece: Span) -> Bool {
  products.all(product => product.prices.all(price => not (piece.first < price.from <= piece.last)))
}

pub fn pieces(offers: [Offer], products: [Product], period: Span) -> List<Span> {
  // Every day of the period is in exactly one piece.
  claim result.first()?.first == period.first and result.last()?.last == period.last
  claim every i in 1..result.size { result[i].first == result[i - 1].last + 1 }
  claim every day in period.first..=period.last { result.any(piece => piece.has(day)) }
  claim every i, piece in result {
    piece.is_within(period) and every j in 0..i { result[j].last < piece.first }
  }

  // The calendar is cut wherever something changes, and nowhere else.
  claim every piece in result { is_uniform(offers, products, piece) }
  claim every piece in result { starts_no_price(products, piece) }
  claim every i in 1..result.size { is_cut(offers, products, result[i].first) }

  var found: List<Span> = [first_piece(offers, products, period)]
  loop {
    reached = found[found.size - 1].last
    if reached == period.last { return found }
    found.push(first_piece(offers, products, Span { first: reached + 1, last: period.last }))
  }
}

spec fn is_whole_piece(offers: [Offer], products: [Product], period: Span, piece: Span) -> Bool {
  piece.last <= period.last
    and is_uniform(offers, products, piece)
    and starts_no_price(products, piece)
    and (piece.last == period.last or is_cut(offers, products, piece.last + 1))
}

fn first_piece(offers: [Offer], products: [Product], period: Span) -> Span {
  claim result.first == period.first and is_whole_piece(offers, products, period, result)

  next = cuts(offers, products).filter(cut => period.first < cut <= period.last).min()
    else (period.last + 1)
  piece = Span { first: period.first, last: next - 1 }
  proof uncut_is_uniform(offers, products, piece)
  piece
}

fn cuts(offers: [Offer], products: [Product]) -> List<Int> {
  claim every day: Day { result.has(day) == is_cut(offers, products, day) }

  offers.flat_map(offer => offer_cuts(offer))
    + products.flat_map(product => product.prices.map(price => Int(price.from)))
}

fn offer_cuts(offer: Offer) -> List<Int> {
  claim every day: Day { result.has(day) == cuts_at(offer, day) }

  edges =
    offer.exceptions.map(it => Int(it.span.first)) + offer.exceptions.map(it => it.span.last + 1)
  [Int(offer.span.first), offer.span.last + 1] + edges.filter(day => offer.span.has(day))
}
