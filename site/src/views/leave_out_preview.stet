// The preview of leaving a card's losing sales out of one offer.
import ../rules/days { Span, first_day, last_day }
import ../rules/exception { Exception }
import ../rules/gaps { runs_during }
import ../rules/offer { Region }
import ../rules/remedy { Omission, Remedy }
import ../state/preview
import ../state/saved
import ../state/viewing
import ./words { dated, listed, regions_text }

pub view LeaveOutPreview(remedy: Remedy, omission: Omission) {
  live giver = remedy.mended()[omission.giver]
  live names = Map.of(saved.plan.products, product => (product.sku, product.name))

  <h3>"Leave out these sales"</h3>
  <fieldset class="ticks">
    <legend>"The offer that gives way"</legend>
    for i, offer in remedy.culprits {
      <label>
        <input
          type="radio"
          name="giver"
          checked={i == omission.giver}
          on.change={preview.give_way(i)}
        />
        {offer.name}
      </label>
    }
  </fieldset>
  <ul class="given-up" aria-label="Left out" tabindex="0">
    for i, exception in omission.exceptions key i { <li>{exception_text(exception, @names)}</li> }
  </ul>
  if not runs_during(@giver, Span { first: omission.today, last: last_day }) {
    has_run = runs_during(@giver, Span { first: first_day, last: omission.today })
    <p class="caution">"{@giver.name} would never run{if has_run { " again" } else { "" }}."</p>
  }
}

fn exception_text(exception: Exception, names: Map<Text, Text>) -> Text {
  products = match exception.skus {
    :all => "All products"
    :only(skus) => listed(skus.map(sku => names.get(sku) else sku), most: skus.size)
  }

  regions = regions_text(Region.all.filter(region => exception.has_region(region)))
  "{dated(exception.span, viewing.today)} · {regions} · {products}"
}
