// A remedy that's drawn on the calendar, but isn't saved yet.
import widgets/toasts
import ../rules/plan { Plan }
import ../rules/remedy { Change, Remedy }
import ./saved
import ./viewing

pub var remedy: Remedy? = none
var previewed_plan = Plan {}
pub live changes: List<Change> = @remedy?.changes() else []

// A remedy only fits the plan that it was worked out for.
task drop_when_outdated {
  restart on saved.plan

  @remedy = none
}

pub fn show(proposed: Remedy) {
  @remedy = proposed
  @previewed_plan = saved.plan
}

pub fn cancel() { @remedy = none }

pub fn hand_over_on(day: Int) {
  if edit @remedy is some(remedy) { remedy.hand_over_on(day) }
}

pub fn give_way(giver: Size) {
  if edit @remedy is some(remedy) { remedy.give_way(giver) }
}

data Outdated { message: Text }

pub fn apply() {
  chosen = @remedy else return
  names = @changes.map(change => change.after.name)
  @remedy = none
  is_saved = await saved.change(plan => plan = mended(plan, chosen)) catch outdated {
    toasts.show(outdated.message)
    return
  }

  if is_saved {
    toasts.show("Changed {names.join(" and ")}.", kind: :success)
  }
}

// Saving rereads the clock and the plan, which this tab may not have heard change.
fn mended(plan: Plan, chosen: Remedy) -> Plan {
  message = match chosen.method {
    :trim(trim, _) if trim.today != viewing.today =>
      "The date has changed, so preview the trim again."
    :leave_out(omission) if omission.today != viewing.today =>
      "The date has changed, so preview it again."
    _ if plan != @previewed_plan => "The plan has changed, so preview it again."
    else => return chosen.applied(plan)
  }

  fail Outdated { message }
}
