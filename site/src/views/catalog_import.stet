import widgets/dialog
import widgets/toasts
import ../forms/catalog_file { example_catalog, import_catalog }
import ../rules/imported_cost { Held }
import ../state/saved
import ../state/viewing
import ./controls { FileDrop }

pub view CatalogImport(on.close) {
  var refusal: Text? = none

  action open(file: File) {
    restart if running

    text = await Files.read_text(file) else {
      @refusal = "Save the file as CSV UTF-8."
      return
    }

    @refusal = none
    var count = 0, costs_held = List<Held>()
    is_saved = await saved.change(plan => {
      imported = import_catalog(plan, text, viewing.today)
      count = imported.plan.products.count(product => plan.product(product.sku) != product)
      costs_held = imported.costs_held
      plan = imported.plan
    }) catch mistake {
      @refusal = mistake.message
      return
    }

    if not is_saved { return }
    report(count, costs_held)
    await on.close()
  }

  <dialog.Dialog aria-label="Import products" on.close={on.close()}>
    <div class="stack">
      <h2>"Import products"</h2>
      <p>
        "Use a CSV file like this. The category is baby or toiletries, and “since” is the day that the price starts. "
        "A row dated after today may raise a cost, but never lowers it. "
        "The same goes for a product that has a newer list price than all of its rows."
      </p>
      <pre>{example_catalog}</pre>
      <FileDrop accept=".csv" prompt="Drop the file here." on.file={open(value)}/>
      if @refusal is some(why) {
        <p class="alert danger" role="alert">"Nothing was imported. {why}"</p>
      }
      <div class="row"><button class="ghost end" on.click={on.close()}>"Cancel"</button></div>
    </div>
  </dialog.Dialog>
}

// A cost that wasn't taken may need seeing to later, so that notice stays until it's closed.
fn report(count: Int, costs_held: [Held]) {
  changed = "Added or changed {count.with_noun("product", "products")}."
  if costs_held.is_empty() {
    toasts.show(changed, kind: :success)
  } else {
    toasts.show("{changed} {held_text(costs_held)}", kind: :warning, duration: 0s)
  }
}

fn held_text(held: [Held]) -> Text {
  outdated = held.count(it => it == :outdated)
  why = match (held.size - outdated, outdated) {
    (1, 0) => "it's dated after today"
    (_, 0) => "they're dated after today"
    (0, 1) => "it has a newer list price than the file"
    (0, _) => "they have newer list prices than the file"
    (not_yet, _) => "{not_yet.with_noun("is", "are")} dated after today, and "
      + "{outdated.with_noun("has a newer list price", "have newer list prices")} than the file"
  }

  "Didn't take {held.size.with_noun("product's lower cost", "products' lower costs")}, as {why}."
}
