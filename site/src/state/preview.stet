// A remedy that's drawn on the calendar, but isn't saved yet.
import widgets/toasts
import ../rules/remedy { Change, Remedy }
import ./saved
import ./viewing

pub var remedy: Remedy? = none
pub live changes: List<Change> = @remedy?.changes() else []

// A remedy only fits the plan that it was worked out for.
task drop_when_outdated {
  restart on saved.plan

  @remedy = none
}

pub fn show(proposed: Remedy) { @remedy = proposed }
pub fn cancel() { @remedy = none }

pub fn hand_over_on(day: Int) {
  if edit @remedy is some(remedy) { remedy.hand_over_on(day) }
}

pub fn apply() {
  chosen = @remedy else return
  names = @changes.map(change => change.after.name)
  @remedy = none
  viewing.check_today()
  if chosen.method is :trim(trim, _) and trim.today != viewing.today {
    toasts.show("The date has changed, so preview the trim again.")
    return
  }

  if not await saved.change(plan => plan = chosen.applied(plan)) { return }
  toasts.show("Changed {names.join(" and ")}.", kind: :success)
}
