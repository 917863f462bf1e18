// A bar that's being moved, stretched or drawn. Nothing is saved until it's let go.
import page
import extra/sortable/dragging
import ../rules/days { Day, Span, nearest_day }
import ../rules/grip { Grip }
import ../rules/offer { Offer }
import ../rules/plan { Plan }
import ./editing
import ./preview
import ./saved
import ./viewing

pub type Hold = bar(id: Text, grip: Grip) | blank

var held: Hold? = none
var was_dragged = false
var pressed_day: Day = viewing.local_today()
var pointed_day: Day = viewing.local_today()

live drag = dragging.drag<Hold>(
  on.lift: lift(value),
  on.follow: follow(),
  on.drop: drop(),
  on.cancel: @held = none,
)

pub live is_lifted = @held is not none

pub live moved: List<Offer> = match @held {
  some(:bar(id, grip)) => pulled(saved.plan, id, grip, @pointed_day - @pressed_day)
  else => []
}

pub live drawn: Span? = match @held {
  some(:blank) => Span {
    first: min(@pressed_day, @pointed_day),
    last: max(@pressed_day, @pointed_day),
  }
  else => none
}

// It's empty if another tab has deleted the offer.
fn pulled(plan: Plan, id: Str, grip: Grip, days: Int) -> List<Offer> {
  offer = plan.offer(id) else return []
  [Offer { ..offer, span: grip.pull(offer.span, days) }]
}

// A pointer that's off the calendar counts as on its nearest day.
fn day_at(client_x: F64) -> Day {
  track = page.rect("#dates") else return @pointed_day
  days = viewing.period.size()
  column = ((client_x - track.x) / track.width * F64(days)).floor().to_int_clamped(0, days - 1)
  nearest_day(viewing.period.first + column)
}

pub fn press(hold: Hold, event: PointerEvent) {
  @was_dragged = false
  if @drag.begin(hold, event.handle) { @pressed_day = day_at(event.client_x) }
}

fn lift(hold: Hold) {
  preview.cancel()
  @held = hold
  @was_dragged = true
  follow()
}

fn follow() { @pointed_day = day_at(@drag.pointer.x) }

action drop() {
  overlap if running

  if @drawn is some(span) { editing.open_new(span) }
  if @held.take() is some(:bar(id, grip)) { await pull(id, grip, @pointed_day - @pressed_day) }
}

pub fn cancel() {
  @drag.stop()
  @held = none
}

// A browser ends a drag with a click, which shouldn't open the editor. A key's click counts 0.
pub fn click(id: Str, event: PointerEvent) {
  if not @was_dragged or event.click_count == 0 { editing.open(id) }
}

// The keys do what a drag of one day would.
pub action nudge(id: Text, grip: Grip, days: Int) {
  overlap if running

  if await pull(id, grip, days) and saved.plan.offer(id) is some(offer) {
    viewing.bring_into_view(offer.span, offer.regions)
  }
}

fn pull(id: Str, grip: Grip, days: Int) -> ignorable Bool {
  await saved.change(plan => for offer in pulled(plan, id, grip, days) { plan.put_offer(offer) })
}
