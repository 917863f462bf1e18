// Why a few baskets tell for all of them. Any basket is some full groups and some single units.
part of losses

spec fn covers_cost(unit: Centavos, cost: Centavos, quantity: Quantity, offers: [Offer]) -> Bool {
  total_after(Line(unit, quantity), offers) >= cost * quantity
}

proof fn groups_and_singles(deal: Deal, unit: Centavos, cost: Centavos, quantity: Quantity) {
  require unit >= cost and deal.charge(unit, deal.size()) >= cost * deal.size()
  claim deal.charge(unit, quantity) >= cost * quantity

  (groups, singles) = (quantity / deal.size(), quantity % deal.size())
  prove deal.charge(unit, quantity) == groups * deal.charge(unit, deal.size()) + singles * unit
}

proof fn first_deal_covers(unit: Centavos, cost: Centavos, quantity: Quantity, offers: [Offer]) {
  require offers.size > 0 and covers_cost(unit, cost, quantity, offers)

  spec deal = offers[0].deal
  claim deal.charge(deal.unit_price(unit), quantity) >= cost * quantity
  claim covers_cost(deal.unit_price(unit), cost, quantity, offers[1..])

  afresh = Line(deal.unit_price(unit), quantity)
  cheaper_stays_cheaper(Line(unit, quantity).after(deal), afresh, offers[1..])
}

proof fn any_basket_covers(line: Line, cost: Centavos, offers: [Offer]) {
  require line.total >= cost * line.quantity and covers_cost(line.unit, cost, 1, offers)
  require every offer in offers { covers_cost(line.unit, cost, offer.deal.size(), offers) }
  claim total_after(line, offers) >= cost * line.quantity

  if offers.first() is some(first) {
    next = line.after(first.deal)

    // The units that are left over cover their cost, since a single one does.
    first_deal_covers(line.unit, cost, 1, offers)
    groups_and_singles(first.deal, next.unit, cost, line.quantity)
    prove every offer in offers[1..] {
      covers_cost(next.unit, cost, offer.deal.size(), offers[1..])
    } by {
      first_deal_covers(line.unit, cost, offer.deal.size(), offers)
    }

    any_basket_covers(next, cost, offers[1..])
  }
}

pub proof fn telling_sales_are_enough(shelf: Shelf, sales: [Sale]) {
  require are_telling(shelf, sales)
  claim sales.any(sale => sale.is_below_cost()) or never_loses(shelf)

  if not sales.any(sale => sale.is_below_cost()) {
    prove every sale: Sale {
      if shelf.is_fair(sale) { sale.total >= shelf.cost * sale.quantity }
    } by {
      chosen_are_offered(sale.offers, shelf.offers)
      any_basket_covers(Line(shelf.list_price, sale.quantity), shelf.cost, sale.offers)
    }
  }
}
