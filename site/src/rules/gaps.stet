// The days of a bar on which some or all of its offer is left out.
import ./days { Day, Span }
import ./exception { Exception }
import ./offer { Offer, Region }
import ./pieces { pieces }

// If it's whole, then nothing of the offer runs.
pub data Gap { span: Span, is_whole: Bool }

pub fn gaps(offer: Offer, period: Span) -> List<Gap> {
  days = offer.span.overlap(period) else return []
  marked = pieces([offer], [], days).filter(piece => leaves_some_out(offer, piece.first))
  marked.map(span => Gap { span, is_whole: not runs_on(offer, span.first) })
}

fn leaves_some_out(offer: Offer, day: Day) -> Bool {
  offer.exceptions.any(it => it.span.has(day) and names_part_of(it, offer))
}

// Whether its exceptions really leave something out, on any of its days.
pub fn has_gaps(offer: Offer) -> Bool {
  claim result == any sku in offer.skus {
    any region in offer.regions {
      any day: Day { offer.span.has(day) and not offer.runs(sku, region, day) }
    }
  }

  offer.exceptions.any(it => it.span.overlap(offer.span) is not none and names_part_of(it, offer))
}

fn names_part_of(exception: Exception, offer: Offer) -> Bool {
  offer.regions.any(region => exception.has_region(region))
    and offer.skus.any(sku => exception.has_product(sku))
}

// Whether it runs on any product, in any region, on any of these days.
pub fn runs_during(offer: Offer, period: Span) -> Bool {
  claim result == any day: Day { period.has(day) and runs_somewhere(offer, day) }

  pieces([offer], [], period).any(piece => runs_on(offer, piece.first))
}

pub spec fn runs_somewhere(offer: Offer, day: Day) -> Bool {
  any sku in offer.skus {
    any region: Region { offer.runs(sku, region, day) }
  }
}

fn runs_on(offer: Offer, day: Day) -> Bool {
  claim result == runs_somewhere(offer, day)

  offer.span.has(day) and offer.regions.any(region => {
    here = offer.exceptions.filter(it => it.span.has(day) and it.has_region(region))
    offer.skus.any(sku => not here.any(it => it.has_product(sku)))
  })
}
