// The plan, as it's kept in this browser. Every change to it can be undone.
import storage
import extra/undo as undoing
import ../rules/days { monday_of }
import ../rules/offer { Offer }
import ../rules/plan { Plan }
import ../rules/sample { sample_plan }
import ../rules/sharing { read_plan }
import ./viewing

var sample = sample_plan(monday_of(viewing.local_today()))
var history = undoing.History<Plan>.new(max_steps: 200)

// Undo mustn't erase what another tab has done.
live slot = storage.slot("plan", @sample, from_text: read_plan, on.outside_change: @history.clear())

pub live plan = @slot.value
pub live is_sample = @slot.found is none
pub live is_unreadable = @slot.is_unreadable
pub live can_undo = @history.can_undo()
pub live can_redo = @history.can_redo()

pub fn change(make_change: fn(edit Plan)) {
  var next = latest()
  @history.change(edit next, make_change)
  @slot.set(next)
}

pub fn put_offers(offers: [Offer]) {
  change(plan => for offer in offers { plan.put_offer(offer) })
}

pub fn undo() {
  var next = latest()
  if @history.undo(edit next) { @slot.set(next) }
}

pub fn redo() {
  var next = latest()
  if @history.redo(edit next) { @slot.set(next) }
}

fn latest() -> Plan {
  @slot.read_again()
  @slot.value
}
