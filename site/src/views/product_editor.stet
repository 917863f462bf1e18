// The form for a product and its list prices.
import icons { Icon }
import widgets/dialog
import ../forms/product_form { ProductForm }
import ../rules/product { Category, Product }
import ../state/saved
import ../state/viewing
import ./controls { EditorDialog }
import ./words { listed }

pub view ProductEditor(opened: Product?, on.close) {
  var draft = ProductForm(opened, viewing.today)
  var mistake: Text? = none
  live title = if opened is none { "New product" } else { "Edit product" }
  live has_changes = @draft != ProductForm(opened, viewing.today)

  fn save() {
    taken: List<Text> = if opened is none { saved.plan.products.map(it => it.sku) } else { [] }
    product = @draft.read(taken) catch problem {
      @mistake = problem.message
      return
    }

    // Offers refer to a product by its SKU, so that never changes.
    edited = Product { ..product, sku: opened?.sku else product.sku }
    @mistake = none
    if await saved.change(plan => plan.put_product(edited), instead: :new_price(edited)) {
      await on.close()
    }
  }

  action delete(product: Product) {
    skip if running

    emptied = saved.plan.offers_only_on(product.sku).map(offer => offer.name)
    detail = if emptied.is_empty() { "" } else { "That deletes {listed(emptied)} too." }
    if await dialog.confirm(
      "Delete {product.name}?",
      detail: detail,
      accept: "Delete it",
      is_destructive: true,
    ) {
      await saved.change(plan => plan.remove_product(product.sku))
      await on.close()
    }
  }

  <EditorDialog title={@title} has_changes={@has_changes} on.close={on.close()}>
    <form on.submit={await save()}>
      <h2>{@title}</h2>
      <div class="fields">
        <label>"Name" <input autofocus value={edit @draft.name}/></label>
        <label>"SKU code" <input disabled={opened is not none} value={edit @draft.sku}/></label>
        <label>
          "Category"
          <select value={edit @draft.category}>
            for category in Category.all { <option value={category.name}>{category.label}</option> }
          </select>
        </label>
        <label>"Our cost, in pesos" <input inputmode="decimal" value={edit @draft.cost}/></label>
      </div>
      <PriceEntries draft={edit @draft}/>
      <div class="editor-foot">
        if opened is some(product) and saved.plan.product(product.sku) != product {
          <p class="alert warning">
            "Another tab has changed this product. Saving replaces its change."
          </p>
        }
        if @mistake is some(message) { <p class="alert danger" role="alert">{message}</p> }
        <div class="row">
          if opened is some(product) {
            <button type="button" class="ghost danger" on.click={delete(product)}>"Delete"</button>
          }
          <button type="button" class="ghost end" on.click={on.close()}>"Cancel"</button>
          <button class="primary">"Save product"</button>
        </div>
      </div>
    </form>
  </EditorDialog>
}

view PriceEntries(edit draft: ProductForm) {
  <fieldset>
    <legend>"List prices, in pesos"</legend>
    <small class="muted">
      "Date each from when it really began, since that decides when it's regular."
    </small>
    for i, entry in @draft.prices {
      <div class="price-entry">
        <input aria-label="Price {i + 1}" inputmode="decimal" value={edit @draft.prices[i].amount}/>
        "from"
        <input aria-label="Start of price {i + 1}" type="date" value={edit @draft.prices[i].from}/>
        <button
          type="button"
          class="ghost icon"
          aria-label="Remove price {i + 1}"
          disabled={@draft.prices.size == 1}
          on.click={@draft.prices.retain(it => it.id != entry.id)}
        >
          <Icon name={icons.x}/>
        </button>
      </div>
    }
    <div>
      <button type="button" class="small" on.click={@draft.add_price()}>
        "Add a price change"
      </button>
    </div>
  </fieldset>
}
