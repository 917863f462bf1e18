// The part of an offer's form that has its exceptions.
import icons { Icon }
import widgets/combobox { Option }
import ../forms/exception_form { ExceptionForm }
import ../forms/offer_form { OfferForm }
import ../rules/offer { Region }
import ../state/saved
import ../state/viewing
import ./controls { Picker, Tick }

pub view Exceptions(edit draft: OfferForm) {
  live products = saved.plan.products.map(it => Option { value: it.sku, label: it.name })

  <fieldset class="exceptions">
    <legend>"Exceptions"</legend>
    <small class="muted">
      "The offer doesn't run there. They keep their dates when its bar moves."
    </small>
    for i, entry in @draft.exceptions {
      <div class="exception" role="group" aria-label="Exception {i + 1}">
        <div class="row">
          <strong>"Exception {i + 1}"</strong>
          <button
            type="button"
            class="ghost icon end"
            aria-label="Remove exception {i + 1}"
            on.click={@draft.exceptions.retain(it => it.id != entry.id)}
          >
            <Icon name={icons.x}/>
          </button>
        </div>
        <ExceptionFields entry={edit @draft.exceptions[i]} products={@products}/>
      </div>
    }
    <div>
      <button type="button" class="small" on.click={@draft.add_exception(viewing.today)}>
        "Add an exception"
      </button>
    </div>
  </fieldset>
}

view ExceptionFields(edit entry: ExceptionForm, products: [Option]) {
  <div class="fields">
    <label>"Left out from" <input type="date" value={edit @entry.first}/></label>
    if not @entry.is_endless {
      <label>"Through" <input type="date" value={edit @entry.last}/></label>
    }
  </div>
  <div class="ticks">
    <label><input type="checkbox" checked={edit @entry.is_endless}/>"No last day"</label>
    <label><input type="checkbox" checked={edit @entry.has_all_products}/>"All products"</label>
    <label><input type="checkbox" checked={edit @entry.has_all_regions}/>"All regions"</label>
  </div>
  if not @entry.has_all_products {
    <Picker
      id="left-out-{@entry.id}"
      label="Products left out"
      options={products}
      values={edit @entry.skus}
    />
  }
  if not @entry.has_all_regions {
    <div class="ticks" role="group" aria-label="Regions left out">
      for region in Region.all {
        <Tick label={region.label} item={region} items={edit @entry.regions}/>
      }
    </div>
  }
}
