// The plan, as it's kept in this browser. Every change to it can be undone.
import storage
import extra/undo as undoing
import ../rules/days { monday_of }
import ../rules/from_today { FromToday }
import ../rules/plan { Plan }
import ../rules/record { rewrites }
import ../rules/sample { sample_plan }
import ../rules/sharing { read_plan }
import ../rules/strays { adds_strays }
import ./asking { Answer, Question }
import ./viewing

var sample = sample_plan(monday_of(viewing.local_today()))
var history = undoing.History<Plan>.new(max_steps: 200)

// Undo mustn't erase what another tab has done.
live slot = storage.slot("plan", @sample, from_text: read_plan, on.outside_change: @history.clear())

pub live plan = @slot.value
pub live is_sample = @slot.found is none
pub live is_unreadable = @slot.is_unreadable
pub live can_undo = @history.can_undo()
pub live can_redo = @history.can_redo()

// Asks first if the change would alter the record, and offers `instead` if that suits the plan.
// Returns false if it's canceled.
pub fn change<E>(make_change: fn(edit Plan) fails E, instead: FromToday? = none) -> ignorable Bool
    fails E {
  var answer: Answer? = none

  // Another tab may save, or midnight pass, while the question is open. So the change is worked
  // out again after each answer.
  loop {
    viewing.check_today()
    (before, today) = (latest(), viewing.today)
    var after = copy before
    make_change(edit after)
    found = rewrites(before, after, today)
    if found.is_empty() or answer == :correct_the_past(found) {
      keep(after)
      return true
    }

    spared = instead?.applied(before, today)
    if answer == :first_choice and spared is some(plan) {
      keep(plan)
      return true
    }

    first_choice = if spared is none { none } else { copy instead }
    answer = await asking.ask(Question { rewrites: found, first_choice })
    if answer == :cancel { return false }
  }
}

// Every product goes, and its record with it, even if `fresh` has one with the same SKU.
pub fn start_over(fresh: Plan) {
  keep(Plan { ..fresh, standing_days: latest().standing_days })
}

fn keep(changed: Plan) {
  var next = latest()

  // The plan's file is refused if an offer or an exception names a product that isn't in it.
  if adds_strays(next, changed) { panic("an offer names a product that isn't in the plan") }
  @history.change(edit next, plan => plan = changed)
  @slot.set(next)
}

pub fn undo() {
  var next = latest()
  if @history.undo(edit next) { @slot.set(next) }
}

pub fn redo() {
  var next = latest()
  if @history.redo(edit next) { @slot.set(next) }
}

fn latest() -> Plan {
  @slot.read_again()
  @slot.value
}
