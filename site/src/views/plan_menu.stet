// What can be done with the plan as a whole.
import browser
import icons { Icon }
import json
import widgets/dialog
import widgets/menus
import ../rules/days { date_of, monday_of }
import ../rules/plan { Plan }
import ../rules/sample { sample_plan }
import ../state/saved
import ../state/viewing
import ./merge_dialog { MergeDialog }

pub view PlanMenu() {
  var is_merging = false

  <menus.Menu class="ghost" aria-label="Plan">
    view label() { "Plan" <Icon name={icons.chevron_down}/> }
    <menus.MenuItem on.click={download_plan()}>"Download it for a colleague"</menus.MenuItem>
    <menus.MenuItem on.click={@is_merging = true}>"Add a colleague's plan…"</menus.MenuItem>
    <hr/>
    <menus.MenuItem on.click={start_over(Plan {})}>"Start an empty plan…"</menus.MenuItem>
    <menus.MenuItem on.click={start_over(sample_plan(monday_of(viewing.today)))}>
      "Load the sample…"
    </menus.MenuItem>
  </menus.Menu>
  if @is_merging { <MergeDialog on.close={@is_merging = false}/> }
}

fn download_plan() {
  Files.download(File([json.encode(saved.plan)], "promotions-{date_of(viewing.today)}.json"))
}

action start_over(fresh: Plan) {
  skip if running

  detail =
    "All of its offers and products will go. Undo brings them back, until you leave the page."
  if await dialog.confirm(
    "Replace this plan?",
    detail: detail,
    accept: "Replace",
    is_destructive: true,
  ) {
    saved.start_over(fresh)
  }
}
