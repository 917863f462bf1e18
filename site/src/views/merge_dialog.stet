// Adds a colleague's plan. With no server, colleagues see each other's plans by passing files.
import widgets/dialog
import ../rules/audit { clashes }
import ../rules/days { Day }
import ../rules/disagreements { Difference, disagreements }
import ../rules/money { pesos }
import ../rules/offer { Offer }
import ../rules/plan { Plan }
import ../rules/sharing { Part, additions, merged, read_plan_file }
import ../rules/sweep { adds_loss }
import ../state/saved
import ../state/shown
import ../state/viewing
import ./controls { FileDrop, Tick }
import ./findings { verdict }
import ./words { dated }

pub view MergeDialog(on.close) {
  var theirs: Plan? = none
  var file_name: Text? = none

  action open(file: File) {
    restart if running

    @theirs = read_plan_file(await Files.read_text(file) else "")
    @file_name = Files.name(file)
  }

  <dialog.Dialog aria-label="Add a colleague's plan" on.close={on.close()}>
    <div class="stack">
      <h2>"Add a colleague's plan"</h2>
      <FileDrop
        accept=".json"
        prompt={@file_name else "Drop the file that they downloaded here."}
        on.file={open(value)}
      />
      if @theirs is some(theirs) {
        <Merge key={@file_name else ""} theirs={theirs} on.close={on.close()}/>
      } else {
        if @file_name is not none {
          <p class="alert danger" role="alert">"There's no plan in that file."</p>
        }
        <div class="row"><button class="ghost end" on.click={on.close()}>"Cancel"</button></div>
      }
    </div>
  </dialog.Dialog>
}

view Merge(theirs: Plan, on.close) {
  var taken: List<Part> = []
  var left_out: List<Text> = []
  live added = additions(saved.plan, theirs)
  live differing = disagreements(saved.plan, theirs)
  live together = merged(saved.plan, theirs, @taken, left_out: @left_out)
  live new_offers = @together.offers.size - saved.plan.offers.size
  live new_products = @together.products.size - saved.plan.products.size

  fn add() {
    (parts, unticked) = (@taken, @left_out)
    if await saved.change(plan => plan = merged(plan, theirs, parts, left_out: unticked)) {
      await on.close()
    }
  }

  <dl class="outcome">
    <dt>"Adds"</dt>
    <dd>
      "{@new_offers.with_noun("offer", "offers")} and {@new_products.with_noun("product", "products")}"
    </dd>
    <dt>"After"</dt>
    <dd>{verdict(clashes(@together, shown.checked))}</dd>
  </dl>
  if not @added.is_empty() {
    <fieldset class="additions">
      <legend>"Offers to add"</legend>
      for offer in @added {
        label = "{credited(offer.name, offer.owner)}, {dated(offer.span, viewing.today)}"
        <Tick label={label} item={offer.id} items={edit @left_out} lists_unticked={true}/>
      }
    </fieldset>
  }
  if not @differing.is_empty() {
    <fieldset class="disagreements">
      <legend>"Also take their version of"</legend>
      for i, item in @differing {
        <div class="disagreement">
          <Tick
            label={credited(item.name, item.owner)}
            item={item.part}
            items={edit @taken}
            aria-describedby="differs-{i}"
          />
          <div id="differs-{i}">
            <small class="muted">{differences_text(item.differences, viewing.today)}</small>
            if item.part is :offer(id)
                and not @taken.has(item.part)
                and theirs.offer(id) is some(offer) {
              <LossWarning plan={@together} offer={offer}/>
            }
          </div>
        </div>
      }
    </fieldset>
    if @differing.size > 1 {
      <div>
        <button class="link" on.click={@taken = @differing.map(it => it.part)}>
          "Tick them all"
        </button>
      </div>
    }
  }
  <div class="row">
    <button class="ghost end" on.click={on.close()}>"Cancel"</button>
    <button class="primary" disabled={@together == saved.plan} on.click={await add()}>
      "Add to my plan"
    </button>
  </div>
}

view LossWarning(plan: Plan, offer: Offer) {
  live is_losing = adds_loss(plan, offer, shown.checked)

  if @is_losing {
    <small class="loss">"Taking it would put a product below cost."</small>
  }
}

fn differences_text(differences: [Difference], today: Day) -> Text {
  if differences.is_empty() { return "It only lists the same things in another order." }
  differences.map(it => difference_text(it, today)).join(" ")
}

fn difference_text(difference: Difference, today: Day) -> Text {
  match difference {
    :name(mine, theirs) => both("Name", "“{mine}”", "“{theirs}”")
    :dates(mine, theirs) => both("Dates", dated(mine, today), dated(theirs, today))
    :discount(mine, theirs) => both("Discount", mine.headline(), theirs.headline())
    :cost(mine, theirs) => both("Cost", pesos(mine), pesos(theirs))
    :standing_days(mine, theirs) => both("Days", "{mine}", "{theirs}")
    :owner => "“Scheduled by” differs."
    :products => "The products differ."
    :regions => "The regions differ."
    :combining => "The rules for combining differ."
    :antes => "Only one asks for “Antes”."
    :exceptions => "The exceptions differ."
    :category => "The category differs."
    :list_prices => "The list prices differ."
  }
}

fn both(what: Str, mine: Str, theirs: Str) -> Text { "{what}: mine {mine}, theirs {theirs}." }

fn credited(name: Str, owner: Str) -> Text {
  if owner.is_empty() { name } else { "{name} by {owner}" }
}
