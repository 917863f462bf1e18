// A lane for each offer, with its bar.
import icons { Icon }
import ../rules/offer { Offer }
import ../state/editing
import ../state/preview
import ../state/shown
import ../state/viewing
import ./placed { Placed }
import ./words { regions_text, span_text }

pub view OfferLanes() {
  live in_view = shown.offers.filter(offer => offer.span.overlap(viewing.period) is not none)

  for offer in @in_view { <OfferLane offer={offer}/> }
}

view OfferLane(offer: Offer) {
  live is_bystander = preview.remedy?.culprits.all(it => it.id != offer.id) else false

  <div
    id="lane-{offer.id}"
    class="lane offer-lane kind-{offer.deal.kind().name}"
    class.bystander={@is_bystander}
  >
    <div class="lane-label">
      <strong>{offer.name}</strong>
      <small>
        if not offer.owner.is_empty() { "{offer.owner} · " }
        {regions_text(offer.regions)}
      </small>
    </div>
    <div class="track">
      if preview.changes.first_where(it => it.before.id == offer.id) is some(change) {
        <Placed span={change.before.span} class="trimmed"/>
      }
      <Placed span={offer.span} class="bar">
        <button
          class="plain"
          on.click={editing.open(offer.id)}
          aria-label="{offer.name}, {offer.deal.headline()}, {span_text(offer.span)}"
        >
          <b>{offer.deal.headline()}</b>
          if offer.stacks_with.is_empty() { <Icon name={icons.lock}/> }
          <span>{span_text(offer.span)}</span>
        </button>
      </Placed>
    </div>
  </div>
}
