import widgets/dialog
import widgets/toasts
import ../forms/catalog_file { example_catalog, with_catalog }
import ../state/saved
import ../state/viewing
import ./controls { FileDrop }

pub view CatalogImport(on.close) {
  var refusal: Text? = none

  action open(file: File) {
    restart if running

    text = await Files.read_text(file) else {
      @refusal = "Save the file as CSV UTF-8."
      return
    }

    @refusal = none
    var count = 0
    is_saved = await saved.change(plan => {
      updated = with_catalog(plan, text, viewing.today).plan
      count = updated.products.count(product => plan.product(product.sku) != product)
      plan = updated
    }) catch mistake {
      @refusal = mistake.message
      return
    }

    if not is_saved { return }
    toasts.show("Added or changed {count.with_noun("product", "products")}.", kind: :success)
    await on.close()
  }

  <dialog.Dialog aria-label="Import products" on.close={on.close()}>
    <div class="stack">
      <h2>"Import products"</h2>
      <p>
        "Use a CSV file like this. The category is baby or toiletries, and “since” is the day that the price starts."
      </p>
      <pre>{example_catalog}</pre>
      <FileDrop accept=".csv" prompt="Drop the file here." on.file={open(value)}/>
      if @refusal is some(why) {
        <p class="alert danger" role="alert">"Nothing was imported. {why}"</p>
      }
      <div class="row"><button class="ghost end" on.click={on.close()}>"Cancel"</button></div>
    </div>
  </dialog.Dialog>
}
