// What an offer would run into, if it were saved as it is.
import ../forms/offer_form { OfferForm }
import ../rules/audit { Clash, clashes }
import ../rules/early { early_offers, newly_early }
import ../rules/offer { Offer }
import ../state/saved
import ../state/shown
import ./words { days_text, listed, lost_antes_text, span_text }

type Tone = danger | success | warning
data Note { tone: Tone, text: Text }

// The notes take a second on a large catalog, and no key of a name should wait for that. So they
// go by the offer's terms alone, and are worked out before it has the name that shows them.
pub view Forecast(draft: OfferForm) {
  live terms = OfferForm { ..draft, offer: Offer { ..draft.offer, name: "", owner: "" } }
  live ready: Offer? = @terms.read_terms(saved.plan) catch _ { none }
  live notes = if @ready is some(offer) { notes_on(offer) } else { [] }

  for i, note in @notes key i {
    if not draft.offer.name.is_blank() { <p class="alert {note.tone.name}">{note.text}</p> }
  }
}

fn notes_on(offer: Offer) -> List<Note> {
  plan = saved.plan.with_offers([offer])
  found = clashes(plan, offer.span).filter_map(clash => clash.within(offer))
  var notes = found.map(clash => Note { tone: :danger, text: loss_text(clash, offer) })
  if found.is_empty() {
    notes.push(Note { tone: :success, text: "None of its sales is below cost." })
  }

  if early_offers(plan, offer.span).any(it => it.offer.id == offer.id) {
    text = "Some tags can't say “Antes”, as the price won't have stood for {days_text(plan.standing_days)}."
    notes.push(Note { tone: :warning, text })
  }

  others_early = early_offers(plan, shown.checked).filter(it => it.offer.id != offer.id)
  harmed = newly_early(shown.early_offers, others_early)
  if not harmed.is_empty() {
    notes.push(Note { tone: :warning, text: lost_antes_text(harmed) })
  }

  notes
}

fn loss_text(clash: Clash, offer: Offer) -> Text {
  products = listed(clash.product_names(), most: 2)
  days = listed(clash.spans().map(span_text), most: 2)
  "Below cost {share_of_blame(clash, offer)}: {products}, {days}."
}

fn share_of_blame(clash: Clash, offer: Offer) -> Text {
  others = clash.culprits.filter(it => it.id != offer.id).map(it => it.name)
  if others.size == clash.culprits.size { return "already" }
  if others.is_empty() { "by itself" } else { "with {listed(others)}" }
}
