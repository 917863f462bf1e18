// Breaks a sale down into what each offer took off.
import ./money { Centavos }
import ./offer { Offer }
import ./shelf { Sale }
import ./till { Line, total_after }

pub data Saving { offer: Offer, amount: Int }

// What the sale's offer at this position took off the total so far.
pub spec fn taken_off(list_price: Centavos, sale: Sale, at: Int) -> Int {
  require 0 <= at < sale.offers.size

  line = Line(list_price, sale.quantity)
  total_after(line, sale.offers[..at]) - total_after(line, sale.offers[..at + 1])
}

// Offers that took nothing off are left out.
pub fn savings(list_price: Centavos, sale: Sale) -> List<Saving> {
  spec total = total_after(Line(list_price, sale.quantity), sale.offers)
  claim list_price * sale.quantity - result.sum(saving => saving.amount) == total

  // Each line is what its own offer took off.
  claim every saving in result {
    saving.amount > 0 and any i, offer in sale.offers {
      saving.offer == offer and saving.amount == taken_off(list_price, sale, i)
    }
  }

  claim every i, offer in sale.offers {
    taken_off(list_price, sale, i) == 0 or result.any(saving => saving.offer == offer)
  }

  var line = Line(list_price, sale.quantity), found = List<Saving>()
  for i, offer in sale.offers {
    invariant list_price * sale.quantity - found.sum(saving => saving.amount) == line.total
    invariant every end in i..=sale.offers.size {
      total_after(line, sale.offers[i..end])
        == total_after(Line(list_price, sale.quantity), sale.offers[..end])
    }

    next = line.after(offer.deal)
    prove total_after(line, sale.offers[i..i + 1]) == next.total
    if next.total < line.total {
      found.push(Saving { offer, amount: line.total - next.total })
    }

    line = next
  }

  found
}
