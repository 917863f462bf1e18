// Asks before a change to the record, and names what would change.
import widgets/dialog
import ../rules/early { early_offers }
import ../rules/from_today { FromToday }
import ../rules/record { Rewrite }
import ../state/asking { Question }
import ../state/saved
import ../state/shown
import ../state/viewing
import ./words { dated, days_text, listed }

pub view PastQuestion(question: Question) {
  live is_too_soon = question.first_choice is some(choice) and leaves_antes_card(choice)

  <dialog.AlertDialog
    class="past-question"
    aria-label="Change the past?"
    on.close={asking.reply(:cancel)}
  >
    <div class="stack">
      <h2>"Change the past?"</h2>
      <p>
        "What shoppers paid decides when a tag may say “Antes”. This would change the record of:"
      </p>
      <ul>
        for rewrite in question.rewrites { <li>{rewrite_text(rewrite)}</li> }
      </ul>
      if @is_too_soon {
        <p class="alert warning" id="too-soon">
          "With “Change it from today”, some tags can't say “Antes”, "
          "as the price won't have stood for {days_text(saved.plan.standing_days)}."
        </p>
      }
      // Enter picks the button that has the focus, which leaves the record alone.
      <div class="row">
        if question.first_choice is some(choice) {
          <button
            class="primary"
            autofocus
            aria-describedby={if @is_too_soon { "too-soon" } else { none }}
            on.click={asking.reply(:first_choice)}
          >
            {label(choice)}
          </button>
        }
        <button class="danger" on.click={asking.reply(:correct_the_past(question.rewrites))}>
          "Correct the past"
        </button>
        <button autofocus={question.first_choice is none} on.click={asking.reply(:cancel)}>
          "Cancel"
        </button>
      </div>
    </div>
  </dialog.AlertDialog>
}

// Saving may move the calendar, and the cards cover the past days that are then in view.
fn leaves_antes_card(choice: FromToday) -> Bool {
  :change_offer(edited) = choice else return false
  plan = choice.applied(saved.plan, viewing.today) else return false
  checked = shown.checked_from(viewing.start_showing(edited.span))
  early_offers(plan, checked).any(it => it.offer.id == edited.id)
}

table label(choice: FromToday) -> Str {
  :new_price(_)    => "Start the new price today"
  :end_offer(_)    => "End it yesterday"
  :change_offer(_) => "Change it from today"
}

fn rewrite_text(rewrite: Rewrite) -> Text {
  what = if rewrite.subject is :product(_) { "List price of {rewrite.name}" } else { rewrite.name }
  "{what}: {listed(rewrite.spans.map(span => dated(span, viewing.today)))}"
}
