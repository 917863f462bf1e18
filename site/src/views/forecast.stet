// What an offer would run into, if it were saved as it is.
import ../rules/audit { Clash, clashes }
import ../rules/early { early_offers, newly_early }
import ../rules/offer { Offer }
import ../state/saved
import ../state/shown
import ./words { days_text, listed, lost_antes_text, span_text }

pub view Forecast(offer: Offer, is_shown: Bool) {
  live plan = saved.plan.with_offers([offer])
  live found = clashes(@plan, offer.span).filter_map(clash => clash.within(offer))
  live is_early = early_offers(@plan, offer.span).any(it => it.offer.id == offer.id)
  live others_early = early_offers(@plan, shown.checked).filter(it => it.offer.id != offer.id)
  live harmed = newly_early(shown.early_offers, @others_early)

  // They're read even while it's hidden, so that the first key of a name doesn't wait for them.
  _ = (@found, @is_early, @harmed)

  if not is_shown { return }

  for clash in @found {
    products = listed(clash.product_names(), most: 2)
    days = listed(clash.spans().map(span_text), most: 2)
    <p class="alert danger">"Below cost {share_of_blame(clash, offer)}: {products}, {days}."</p>
  }
  if @found.is_empty() {
    <p class="alert success">"None of its sales is below cost."</p>
  }
  if @is_early {
    <p class="alert warning">
      "Some tags can't say “Antes”, as the price won't have stood for {days_text(@plan.standing_days)}."
    </p>
  }
  if not @harmed.is_empty() { <p class="alert warning">{lost_antes_text(@harmed)}</p> }
}

fn share_of_blame(clash: Clash, offer: Offer) -> Text {
  others = clash.culprits.filter(it => it.id != offer.id).map(it => it.name)
  if others.size == clash.culprits.size { return "already" }
  if others.is_empty() { "by itself" } else { "with {listed(others)}" }
}
