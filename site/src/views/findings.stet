// What's wrong with the plan, with a card for each cause.
import icons { Icon }
import ../rules/audit { Clash, losing_days, losing_products, losing_spans }
import ../rules/days { Day, last_day, nearest_day }
import ../rules/early { EarlyOffer, EarlyTag }
import ../rules/money { pesos }
import ../rules/offer { Offer, Region }
import ../state/editing
import ../state/shown
import ../state/viewing
import ./receipt { Receipt }
import ./remedies { RemedyButtons }
import ./words { dated, dated_day, days_text, listed, regions_text }

pub view Findings() {
  <p class="verdict" class.losing={not shown.clashes.is_empty()} role="status">
    <Icon name={if shown.clashes.is_empty() { icons.circle_check } else { icons.trending_down }}/>
    {verdict(shown.clashes)}
  </p>
  for clash in shown.clashes { <ClashCard clash={clash}/> }
  for early in shown.early_offers key early.offer.id { <EarlyCard early={early}/> }
}

pub fn verdict(clashes: [Clash]) -> Text {
  count = losing_products(clashes)
  if count == 0 { return "Nothing sells below cost" }
  subject = count.with_noun("product sells", "products sell")
  if losing_spans(clashes).last()?.last == last_day { return "{subject} below cost, with no end" }
  "{subject} below cost on {days_text(losing_days(clashes))}"
}

table cause(culprit_count: Size) -> Str {
  0    => "List price under cost"
  1    => "Too deep by itself"
  else => "Offers stack"
}

view ClashCard(clash: Clash) {
  live worst = clash.worst()

  <article class="finding clash">
    <h3>
      "{cause(clash.culprits.size)}, {listed(clash.spans().map(span => dated(span, viewing.today)), most: 2)}"
    </h3>
    for offer in clash.culprits { <Culprit offer={offer}/> }
    <p class="reach">
      "{listed(clash.product_names(), most: 4)} · {regions_text(clash.regions())}"
    </p>
    <Receipt
      name={@worst.product.name}
      list_price={@worst.product.price_on(@worst.span.first).amount}
      sale={@worst.sale}
    />
    <RemedyButtons clash={clash}/>
  </article>
}

view Culprit(offer: Offer) {
  <p class="culprit">
    <i class="swatch kind-{offer.deal.kind().name}"></i>
    <button class="link" on.click={editing.open(offer.id)}>{offer.name}</button>
    if not offer.owner.is_empty() { <span class="muted">" by {offer.owner}"</span> }
  </p>
}

const most_reasons = 3

view EarlyCard(early: EarlyOffer) {
  live reasons = regions_by_reason(early.tags)

  <article class="finding early">
    <h3>"Too soon to say “Antes”"</h3>
    <Culprit offer={early.offer}/>
    for (text, regions) in @reasons[..min(@reasons.size, most_reasons)] key text {
      <p class="reach">"{text} {regions_text(regions)}."</p>
    }
    if @reasons.size > most_reasons {
      <p class="reach">"And {@reasons.size - most_reasons} more."</p>
    }
  </article>
}

fn regions_by_reason(tags: [EarlyTag]) -> List<(Text, List<Region>)> {
  var found = Map<Text, List<Region>>()
  for tag in tags { found.get_or_insert(reason(tag), []).push(tag.region) }
  found.map((text, regions) => (text, regions))
}

fn reason(tag: EarlyTag) -> Text {
  price = tag.product.price_on(tag.day)
  since = match tag.standing.after {
    some(offer) => stop_text(offer, nearest_day(tag.standing.until - tag.standing.days - 1))
    none => "it starts on {dated_day(tag.product.listed_since(tag.day), viewing.today)}"
  }

  stood = "{tag.standing.days} of {days_text(shown.plan.standing_days)}"
  "{tag.product.name}: {pesos(price.amount)} stands for only {stood}, as {since}."
}

fn stop_text(offer: Offer, last_run: Day) -> Text {
  verb = if last_run == offer.span.last { "ends on" } else { "is left out after" }
  "{offer.name} {verb} {dated_day(last_run, viewing.today)}"
}
