// The form for an offer, which says what the offer would run into before it's saved.
import widgets/combobox { Option }
import ../forms/entry { Mistake }
import ../forms/offer_form { DealForm, OfferForm, Style }
import ../rules/deal { Kind }
import ../rules/offer { Offer, Region }
import ../rules/product { Category }
import ../state/editing
import ../state/saved
import ./controls { EditorDialog, Picker, Tick }
import ./exception_fields { Exceptions }
import ./forecast { Forecast }
import ./words { listed }

pub view OfferEditor(opened: Offer) {
  var draft = OfferForm(opened)
  var was_refused = false
  var original = saved.plan.offer(opened.id)
  live title = if @original is none { "New offer" } else { "Edit offer" }

  // From the first mistake on, the form shows whichever it has, as it's being put right.
  fn save() {
    await editing.save(@draft) catch Mistake(_) { @was_refused = true }
  }

  <EditorDialog title={@title} has_changes={@draft != OfferForm(opened)} on.close={editing.close()}>
    <form on.submit={await save()}>
      <h2>{@title}</h2>
      <div class="fields">
        <label>"Name" <input autofocus value={edit @draft.offer.name}/></label>
        <label>"Scheduled by" <input value={edit @draft.offer.owner}/></label>
        <label>"First day" <input type="date" value={edit @draft.first}/></label>
        <label>"Last day" <input type="date" value={edit @draft.last}/></label>
        <DealFields deal={edit @draft.deal}/>
      </div>
      <Reach offer={edit @draft.offer}/>
      <Combining offer={edit @draft.offer}/>
      <label>
        <input type="checkbox" checked={edit @draft.offer.shows_regular_price}/>
        "Advertise the regular price (“Antes”)"
      </label>
      <Exceptions draft={edit @draft}/>
      <div class="editor-foot">
        if saved.plan.offer(opened.id) != @original {
          <p class="alert warning">
            "Another tab has changed this offer. Saving replaces its change."
          </p>
        }
        <div class="check" role="status">
          <Forecast draft={@draft}/>
          if @was_refused and @draft.mistake(saved.plan) is some(message) {
            <p class="alert danger">{message}</p>
          }
        </div>
        <div class="row">
          if @original is not none {
            <button type="button" class="ghost danger" on.click={await editing.delete(opened)}>
              "Delete"
            </button>
          }
          <button type="button" class="ghost end" on.click={editing.close()}>"Cancel"</button>
          <button class="primary">"Save offer"</button>
        </div>
      </div>
    </form>
  </EditorDialog>
}

view DealFields(edit deal: DealForm) {
  <label>
    "Discount"
    <select value={edit @deal.style}>
      for style in Style.all { <option value={style.name}>{style.label}</option> }
    </select>
  </label>
  match @deal.style {
    :percent_off => <label>"Percent" <input inputmode="numeric" value={edit @deal.percent}/></label>
    :pesos_off => <label>
      "Pesos off each" <input inputmode="decimal" value={edit @deal.pesos_off}/>
    </label>
    :special_price => <label>
      "Price for each" <input inputmode="decimal" value={edit @deal.special_price}/>
    </label>
    :free_units | :bundle => <div class="fields">
      <label>"Take" <input inputmode="numeric" value={edit @deal.size}/></label>
      if @deal.style == :bundle {
        <label>"For, in pesos" <input inputmode="decimal" value={edit @deal.bundle_price}/></label>
      } else {
        <label>"Pay for" <input inputmode="numeric" value={edit @deal.paid}/></label>
      }
    </div>
  }
}

view Reach(edit offer: Offer) {
  live products = saved.plan.products.map(it => Option { value: it.sku, label: it.name })

  fn add_all(category: Category) {
    for product in saved.plan.products {
      if product.category == category and not @offer.skus.has(product.sku) {
        @offer.skus.push(product.sku)
      }
    }
  }

  <div>
    <Picker id="products" label="Products" options={@products} values={edit @offer.skus}/>
    <div class="row quick-adds">
      for category in Category.all {
        <button type="button" class="link" on.click={add_all(category)}>
          "Add all {category.label}"
        </button>
      }
    </div>
  </div>
  <fieldset class="ticks">
    <legend>"Regions"</legend>
    for region in Region.all {
      <Tick label={region.label} item={region} items={edit @offer.regions}/>
    }
  </fieldset>
}

view Combining(edit offer: Offer) {
  live others = saved.plan.offers.filter(it => it.id != @offer.id)
  live refusers = @others.filter(it => it.never_with.has(@offer.id)).map(it => it.name)

  <fieldset class="ticks">
    <legend>"Combines with"</legend>
    for kind in Kind.all {
      <Tick label={kind.plural} item={kind} items={edit @offer.stacks_with}/>
    }
  </fieldset>
  if not @offer.stacks_with.is_empty() {
    <Picker
      id="never-with"
      label="But never with"
      options={@others.map(it => Option { value: it.id, label: it.name })}
      values={edit @offer.never_with}
    />
    if not @refusers.is_empty() {
      <small class="muted">"{listed(@refusers)} won't combine with it."</small>
    }
  }
}
