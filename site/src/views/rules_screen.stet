// States the rules, and lets the team choose its number of days.
import ../rules/deal { Kind }
import ../rules/plan { StandingDays }
import ../state/saved

table explanation(kind: Kind) -> Str {
  :special_price => "The lowest one replaces the list price, if it's lower."
  :percent_off   => "The largest goes first. Each is rounded to the centavo, with a half to the shopper."
  :pesos_off     => "They come off each unit, and never take it below zero."
  :multibuy      => "At most one applies, on the price so far. Units left over pay that price."
}

pub view RulesScreen() {
  <div class="rules narrow-screen">
    <section class="panel order">
      <h2>"Discounts are applied in this order"</h2>
      <ol>
        for kind in Kind.all {
          <li class="kind-{kind.name}"><strong>{kind.label}</strong><p>{explanation(kind)}</p></li>
        }
      </ol>
    </section>
    <RegularPrices/>
    <section class="panel">
      <h2>"A tag says what the shopper saves"</h2>
      <p>
        "Its last line, as in “Ahorras $20.00”, is the day's list price for the units on the tag, "
        "less what the shopper pays. That's one amount for all the offers used, of any kind."
      </p>
      <p>
        "There's no such line where the shopper pays the list price. Nor is there where that price "
        "hasn't stood long enough for “Antes”, since a saving advertises it as the regular price."
      </p>
    </section>
    <section class="panel">
      <h2>"The shopper gets the cheaper result"</h2>
      <p>
        "Two offers combine only if each allows the other. Out of all the combinations that are "
        "allowed, a shopper gets the cheapest for the number of units that they take."
      </p>
      <p>"That combination covers all of those units. A multibuy counts units of one product."</p>
    </section>
    <section class="panel">
      <h2>"Who's named for a loss"</h2>
      <p>
        "A sale is below cost if the shopper pays less than its units cost us. The offers that are "
        "named lose money together, and wouldn't with one fewer. An offer that only deepens the "
        "loss is on the receipt, but isn't blamed."
      </p>
      <p>"Costs and prices both include IVA."</p>
    </section>
    <section class="panel">
      <h2>"The past changes only on purpose"</h2>
      <p>
        "For each day before today, the plan records each product's list price, and which offers "
        "ran on it in each region. A change to that asks first, since it can make an “Antes” false."
      </p>
    </section>
    <section class="panel">
      <h2>"An offer can leave things out"</h2>
      <p>
        "It doesn't run on the products, regions and days of its exceptions, which keep their dates "
        "when its bar moves. With no other offer, those days are at the list price, and count "
        "toward the next “Antes”."
      </p>
      <p>"“Leave out these sales…” adds exceptions for just a card's losses, from today on."</p>
    </section>
    <section class="panel">
      <h2>"The smallest trim"</h2>
      <p>
        "It takes the fewest days off the ends of those offers so that they never all run together "
        "from today on, and leaves each at least one day. It never takes a day before today. "
        "It parts the bars themselves, and counts their days whatever their exceptions."
      </p>
      <p>
        "To change dates by hand, drag a bar or either of its ends. The arrow keys move a bar too, "
        "and with Shift they move its last day."
      </p>
    </section>
  </div>
}

view RegularPrices() {
  fn choose(days: StandingDays) { await saved.change(plan => plan.standing_days = days) }

  <section class="panel">
    <h2>"A regular price has to stand first"</h2>
    <label>
      "Days that it has to stand"
      <input
        type="number"
        min="1"
        max="365"
        value={saved.plan.standing_days}
        on.change={await choose(value)}
      />
    </label>
    <p>
      "A tag says “Antes” only if that list price was charged in its region, with no offer on the "
      "product, for this many days just before the promotion began. Offers with no gap between "
      "them are one promotion."
    </p>
  </section>
}
