// Asks before a change to the record, and names what would change.
import widgets/dialog
import ../rules/from_today { FromToday }
import ../rules/record { Rewrite }
import ../state/asking { Question }
import ../state/viewing
import ./words { dated, listed }

pub view PastQuestion(question: Question) {
  <dialog.AlertDialog
    class="past-question"
    aria-label="Change the past?"
    on.close={asking.reply(:cancel)}
  >
    <div class="stack">
      <h2>"Change the past?"</h2>
      <p>
        "What shoppers paid decides when a tag may say “Antes”. This would change the record of:"
      </p>
      <ul>
        for rewrite in question.rewrites { <li>{rewrite_text(rewrite)}</li> }
      </ul>
      // Enter picks the button that has the focus, which leaves the record alone.
      <div class="row">
        if question.first_choice is some(choice) {
          <button class="primary" autofocus on.click={asking.reply(:first_choice)}>
            {label(choice)}
          </button>
        }
        <button class="danger" on.click={asking.reply(:correct_the_past)}>
          "Correct the past"
        </button>
        <button autofocus={question.first_choice is none} on.click={asking.reply(:cancel)}>
          "Cancel"
        </button>
      </div>
    </div>
  </dialog.AlertDialog>
}

table label(choice: FromToday) -> Str {
  :new_price(_)    => "Start the new price today"
  :end_offer(_)    => "End it yesterday"
  :change_offer(_) => "Change it from today"
}

fn rewrite_text(rewrite: Rewrite) -> Text {
  subject = if rewrite.part is :product(_) { "List price of {rewrite.name}" } else { rewrite.name }
  "{subject}: {listed(rewrite.spans.map(span => dated(span, viewing.today)))}"
}
