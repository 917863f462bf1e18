// A sale, line by line, as the till would print it.
import ../rules/money { Centavos, pesos }
import ../rules/savings { savings }
import ../rules/shelf { Sale }

pub view Receipt(name: Str, list_price: Centavos, sale: Sale) {
  <dl class="receipt">
    <Entry amount={list_price * sale.quantity}>"{sale.quantity} × {name}"</Entry>
    for saving in savings(list_price, sale) key saving.offer.id {
      <Entry amount={-saving.amount}>"{saving.offer.deal.headline()}, {saving.offer.name}"</Entry>
    }
    <Entry class="total" amount={sale.total}>"Shopper pays"</Entry>
    <Entry amount={sale.cost}>"Our cost"</Entry>
    <Entry class.losing={sale.is_below_cost()} amount={sale.margin()}>
      if sale.is_below_cost() { "Loss" } else { "Margin" }
    </Entry>
  </dl>
}

view Entry(amount: Int, children: view(), ...div) {
  <div ...><dt>children()</dt><dd>{pesos(amount)}</dd></div>
}
