// The plan, as it's kept in this browser.
import storage
import ../rules/days { monday_of }
import ../rules/sample { sample_plan }
import ./viewing

var sample = sample_plan(monday_of(viewing.local_today()))
live slot = storage.slot("plan", @sample)

pub live plan = @slot.value
