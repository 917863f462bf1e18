// The plan that the calendar draws, and what follows from it.
import ../rules/audit
import ../rules/days { Day, Span, last_day }
import ../rules/early
import ../rules/pieces as cutting
import ./gesture
import ./preview
import ./saved
import ./viewing

pub live plan = (preview.remedy?.applied(saved.plan) else saved.plan).with_offers(gesture.moved)

// Days that have passed can't be mended, so they're only checked while they're in view.
pub fn checked_from(start: Day) -> Span {
  Span { first: min(viewing.today, start), last: last_day }
}

pub live checked = checked_from(viewing.period.first)
pub live clashes = audit.clashes(@plan, @checked)
pub live early_offers = early.early_offers(@plan, @checked)

pub live offers = @plan.offers.filter(offer => offer.regions.any(it => viewing.regions.has(it)))
pub live pieces = cutting.pieces(@offers, @plan.products, viewing.period)

// The piece whose prices are listed. Until one in view is picked, it's the first that loses money.
pub live piece = @pieces.first_where(it => viewing.picked_day is some(day) and it.has(day))
  else @pieces.first_where(it => is_losing(it))
  else @pieces[0]

pub fn is_losing(piece: Span) -> Bool {
  @clashes.any(
    clash => clash.losses.any(it => it.span.has(piece.first) and viewing.regions.has(it.region))
  )
}
