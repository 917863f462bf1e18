// Offers the remedies for a clash, and previews the one that's chosen.
import icons { Icon }
import ../rules/audit { Clash, clashes }
import ../rules/days { Span }
import ../rules/early { early_offers, newly_early }
import ../rules/offer { Offer }
import ../rules/remedy { Remedy, keeping_apart, leaving_out, trimming }
import ../state/preview
import ../state/saved
import ../state/shown
import ../state/viewing
import ./findings { verdict }
import ./leave_out_preview { LeaveOutPreview }
import ./words { days_text, lost_antes_text, span_text }

pub view RemedyButtons(clash: Clash) {
  fn show(remedy: Remedy, days: Span) {
    preview.show(remedy)
    viewing.bring_into_view(days, clash.regions())
    Window.scroll_into_view("lane-{clash.culprits[0].id}")
  }

  fn leave_out() {
    if leaving_out(clash, viewing.today) is some(remedy) and remedy.method is :leave_out(omission) {
      show(remedy, omission.exceptions[0].span)
    }
  }

  if clash.culprits.is_empty() or not clash.is_ahead(viewing.today) { return }

  <div class="row">
    if keeping_apart(clash.culprits, viewing.today) is some(apart) {
      if trimming(clash.culprits, viewing.today) is some(remedy)
          and remedy.method is :trim(trim, _) {
        <button class="small" on.click={show(remedy, clash.spans()[0])}>
          <Icon name={icons.scissors}/>"Preview {trim.days}-day trim"
        </button>
      } else {
        <p class="reach">"They all run for just the same day, so no trim can part them."</p>
      }
      <button class="small ghost" on.click={show(apart, clash.spans()[0])}>
        "Stop combining…"
      </button>
    }
    <button class="small" on.click={leave_out()}>"Leave out these sales…"</button>
  </div>
}

pub view PreviewCard(remedy: Remedy) {
  <article class="finding preview" aria-label="Preview">
    match remedy.method {
      :trim(trim, handover) => {
        <h3>"The smallest trim is {days_text(trim.days)}"</h3>
        for at in [trim.earlier, trim.later] { <TrimmedOffer offer={remedy.culprits[at]}/> }
        if trim.handovers.size() > 1 {
          <label>
            "Share the days between them"
            <input
              type="range"
              min="0"
              max={trim.handovers.size() - 1}
              value={handover - trim.handovers.first}
              on.input={preview.hand_over_on(trim.handovers.first + value)}
            />
          </label>
        }
      }
      :keep_apart => {
        <h3>"Stop them combining"</h3>
        <p class="change">
          "{remedy.culprits[0].name} and {remedy.culprits[1].name} keep their dates, "
          "and a shopper gets whichever is cheaper."
        </p>
      }
      :leave_out(omission) => <LeaveOutPreview remedy={remedy} omission={omission}/>
    }
    <Outcome/>
    <div class="row">
      <button class="primary" autofocus on.click={await preview.apply()}>"Apply"</button>
      <button class="ghost" on.click={preview.cancel()}>"Cancel"</button>
      <small class="muted end">"Not saved yet"</small>
    </div>
  </article>
}

view TrimmedOffer(offer: Offer) {
  <p class="change">
    <strong>"{offer.name} "</strong>
    match preview.changes.first_where(change => change.before.id == offer.id) {
      some(change) => <span>
        <del>{span_text(offer.span)}</del>" → {span_text(change.after.span)}"
      </span>
      none => <span class="muted">"stays {span_text(offer.span)}"</span>
    }
  </p>
}

// A remedy may leave other losses, and can open a gap in which no price has time to stand.
view Outcome() {
  live verdict_now = verdict(clashes(saved.plan, shown.checked))
  live early_now = early_offers(saved.plan, shown.checked)
  live harmed = newly_early(@early_now, shown.early_offers)

  <dl class="outcome">
    <dt>"Now"</dt><dd>{@verdict_now}</dd>
    <dt>"After"</dt><dd>{verdict(shown.clashes)}</dd>
  </dl>
  if not @harmed.is_empty() {
    <p class="caution">{lost_antes_text(@harmed)}</p>
  }
}
