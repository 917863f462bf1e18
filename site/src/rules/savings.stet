// Breaks a sale down into what each offer took off.
import ./money { Centavos }
import ./offer { Offer }
import ./shelf { Sale }
import ./till { Line, total_after }

pub data Saving { offer: Offer, amount: Int }

// Offers that took nothing off are left out.
pub fn savings(list_price: Centavos, sale: Sale) -> List<Saving> {
  spec total = total_after(Line(list_price, sale.quantity), sale.offers)
  claim list_price * sale.quantity - result.sum(saving => saving.amount) == total

  var line = Line(list_price, sale.quantity), found = List<Saving>()
  for i, offer in sale.offers {
    invariant total_after(line, sale.offers[i..]) == total
    invariant list_price * sale.quantity - found.sum(saving => saving.amount) == line.total

    next = line.after(offer.deal)
    if next.total < line.total {
      found.push(Saving { offer, amount: line.total - next.total })
    }

    line = next
  }

  found
}
