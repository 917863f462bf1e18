// A lane for each offer, with its bar, and an empty one to draw on.
import icons { Icon }
import ../rules/gaps { gaps, has_gaps }
import ../rules/grip { Grip }
import ../rules/offer { Offer }
import ../state/gesture
import ../state/preview
import ../state/shown
import ../state/viewing
import ./placed { Placed }
import ./words { regions_text, span_text }

pub view OfferLanes() {
  live in_view = shown.offers.filter(offer => offer.span.overlap(viewing.period) is not none)

  <div on.touchmove={if gesture.is_lifted { event.prevent_default() }}>
    for offer in @in_view { <OfferLane offer={offer}/> }
    <BlankLane/>
  </div>
}

view OfferLane(offer: Offer) {
  live is_bystander = preview.remedy?.culprits.all(it => it.id != offer.id) else false
  live is_excepted = has_gaps(offer)

  <div
    id="lane-{offer.id}"
    class="lane offer-lane kind-{offer.deal.kind().name}"
    class.bystander={@is_bystander}
  >
    <div class="lane-label">
      <strong><Flags id={offer.id}/>{offer.name}</strong>
      <small class.excepted={@is_excepted}>
        if not offer.owner.is_empty() { "{offer.owner} · " }
        {regions_text(offer.regions)}
        if @is_excepted { ", with exceptions" }
      </small>
    </div>
    <div class="track">
      if preview.changes.first_where(it => it.before.id == offer.id) is some(change) {
        <Placed span={change.before.span} class="trimmed"/>
      }
      <Bar offer={offer}/>
    </div>
  </div>
}

view Flags(id: Str) {
  if shown.clashes.any(clash => clash.culprits.any(offer => offer.id == id)) {
    <span class="flag blamed" role="img" aria-label="Sells below cost" data-tip="Sells below cost">
      <Icon name={icons.trending_down}/>
    </span>
  }
  if shown.early_offers.any(early => early.offer.id == id) {
    <span
      class="flag too-soon"
      role="img"
      aria-label="Too soon for “Antes”"
      data-tip="Too soon for “Antes”"
    >
      <Icon name={icons.hourglass}/>
    </span>
  }
}

view Bar(offer: Offer) {
  live summary = "{offer.name}, {offer.deal.headline()}, {span_text(offer.span)}"

  fn press_key(event: KeyEvent) {
    if event.alt or event.ctrl or event.meta { return }
    grip: Grip = if event.shift { :end } else { :whole }
    match event.key {
      "ArrowLeft" => gesture.nudge(offer.id, grip, -1)
      "ArrowRight" => gesture.nudge(offer.id, grip, 1)
      else => return
    }

    event.prevent_default()
  }

  <Placed span={offer.span} class="bar">
    if not offer.exceptions.is_empty() { <Gaps offer={offer}/> }
    <button
      class="plain"
      aria-label={@summary}
      on.click={gesture.click(offer.id, event)}
      on.pointerdown={gesture.press(:bar(offer.id, :whole), event)}
      on.keydown={press_key(event)}
    >
      <b>{offer.deal.headline()}</b>
      if offer.stacks_with.is_empty() { <Icon name={icons.lock}/> }
      <span>{span_text(offer.span)}</span>
    </button>
    for grip in [Grip.start, Grip.end] {
      <div
        class="grip grip-{grip.name}"
        on.pointerdown={gesture.press(:bar(offer.id, grip), event)}
      ></div>
    }
  </Placed>
}

view Gaps(offer: Offer) {
  <div class="gaps">
    for gap in gaps(offer, viewing.period) key gap.span.first {
      <Placed
        span={gap.span}
        within={offer.span}
        class="gap"
        class.whole={gap.is_whole}
        role="img"
        aria-label="{if gap.is_whole { "All" } else { "Part" }} of {offer.name} is left out, {span_text(gap.span)}"
      />
    }
  </div>
}

view BlankLane() {
  <div class="lane blank-lane">
    <div class="lane-label"></div>
    <div class="track" id="blank" on.pointerdown={gesture.press(:blank, event)}>
      if gesture.drawn is some(span) {
        <Placed span={span} class="sketch">{span_text(span)}</Placed>
      } else {
        <Icon name={icons.pencil}/>
        <span class="for-mouse">"Drag across some days here to draw an offer"</span>
        <span class="for-touch">"Hold here, then drag, to draw an offer"</span>
      }
    </div>
  </div>
}
