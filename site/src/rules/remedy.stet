// The three ways to mend a clash.
import ./audit { Clash }
import ./days { Day, Span }
import ./exception { Exception }
import ./leave_out { are_exact, exceptions_for, is_lost }
import ./offer { Offer, Region, can_combine }
import ./plan { Plan }
import ./product { Product }
import ./shelf { Sale }
import ./sweep { Loss }
import ./trim { Trim, all_meet, days_lost, separates, share_a_day, smallest_trim }

part proofs/remedy

// The culprit whose position is `giver` gets these exceptions.
pub data Omission { giver: Size, exceptions: List<Exception>, today: Day }

pub type Method = trim(trim: Trim, handover: Day) | keep_apart | leave_out(Omission)

pub type Remedy { pub readonly culprits: List<Offer>, pub readonly method: Method }
  // Wherever its handover is moved, a trim is the smallest for these offers.
  claim match @method {
    :trim(trim, handover) =>
      smallest_trim(dates(@culprits), trim.today) == trim and trim.handovers.has(handover)
    :keep_apart => @culprits.size >= 2
    :leave_out(omission) => omission.giver < @culprits.size
  }

pub data Change { before: Offer, after: Offer }

fn dates(offers: [Offer]) -> List<Span> { offers.map(offer => offer.span) }

pub fn trimming(culprits: [Offer], today: Day) -> Remedy? {
  claim (result is none) == (smallest_trim(dates(culprits), today) is none)
  claim if result is some(remedy) {
    remedy.culprits == culprits and remedy.method is :trim(trim, _) and trim.today == today
  }

  spans = dates(culprits)
  trim = try smallest_trim(spans, today)
  Remedy { culprits, method: :trim(trim, trim.usual_handover(spans)) }
}

// The dates stay, and the first of them no longer combines with the second.
pub fn keeping_apart(culprits: [Offer], today: Day) -> Remedy? {
  claim (result is none) == (culprits.size < 2 or not all_meet(dates(culprits), today))
  claim if result is some(remedy) { remedy.culprits == culprits and remedy.method == :keep_apart }

  if culprits.size < 2 or not share_a_day(dates(culprits), today) { return none }
  Remedy { culprits, method: :keep_apart }
}

// One of them is left out of the clash's losses from today on.
pub fn leaving_out(clash: Clash, today: Day) -> Remedy? {
  claim (result is none)
    == (clash.culprits.is_empty() or clash.losses.all(it => it.span.last < today))
  claim if result is some(remedy) {
    remedy.culprits == clash.culprits
      and remedy.method is :leave_out(omission)
      and omission.today == today
      and are_exact(omission.exceptions, clash.losses, today)
      and is_first_longest(clash.culprits, omission.giver)
  }

  if not clash.is_ahead(today) { return none }
  lengths = clash.culprits.map(offer => offer.span.size())
  giver = try lengths.find(try lengths.max())
  exceptions = exceptions_for(clash.losses, today)
  Remedy { culprits: clash.culprits, method: :leave_out(Omission { giver, exceptions, today }) }
}

spec fn is_first_longest(offers: [Offer], at: Size) -> Bool {
  at < offers.size and every i, offer in offers {
    offer.span.size() < offers[at].span.size()
      or (offer.span.size() == offers[at].span.size() and at <= i)
  }
}

pub fn Remedy.give_way(edit self, giver: Size) {
  require giver < @culprits.size
  claim @culprits == old @culprits
  claim if old @method is :leave_out(omission) {
    @method == :leave_out(Omission { ..omission, giver })
  }

  :leave_out(omission) = @method else return
  @method = :leave_out(Omission { ..omission, giver })
}

pub fn Remedy.hand_over_on(edit self, day: Int) {
  claim @culprits == old @culprits
  claim if old @method is :trim(trim, _) and trim.handovers.has(day) { @method == :trim(trim, day) }

  :trim(trim, _) = @method else return
  @method = :trim(trim, day.clamp(trim.handovers.first, trim.handovers.last))
}

// The culprits as they'll be afterward.
pub fn Remedy.mended(self) -> List<Offer> {
  claim result.size == @culprits.size
  claim match @method {
    :trim(trim, _) => is_trimmed(result, @culprits, trim)
    :keep_apart => is_kept_apart(result, @culprits)
    :leave_out(omission) => is_left_out(result, @culprits, omission)
  }

  var offers = @culprits
  match @method {
    :trim(trim, handover) => {
      for i, span in trim.applied(dates(@culprits), handover) { offers[i].span = span }
    }
    :keep_apart => offers[0].never_with.push(@culprits[1].id)
    :leave_out(omission) => offers[omission.giver].exceptions.extend(omission.exceptions)
  }

  offers
}

// They're parted from today on, they've lost just the trim's days, and only dates have changed.
pub spec fn is_trimmed(after: [Offer], before: [Offer], trim: Trim) -> Bool {
  separates(dates(after), dates(before), trim.today)
    and days_lost(dates(after), dates(before)) == trim.days
    and every i, offer in before { after[i] == Offer { ..offer, span: after[i].span } }
}

// The first refuses the second, and nothing else has changed.
pub spec fn is_kept_apart(after: [Offer], before: [Offer]) -> Bool {
  after.size == before.size
    and after.size >= 2
    and not can_combine(after[0], after[1])
    and after[0].never_with == before[0].never_with + [before[1].id]
    and after[0] == Offer { ..before[0], never_with: after[0].never_with }
    and after[1..] == before[1..]
}

// The one that gives way has gained the exceptions, and nothing else has changed.
pub spec fn is_left_out(after: [Offer], before: [Offer], omission: Omission) -> Bool {
  after.size == before.size and every i, offer in before {
    after[i] == Offer { ..offer, exceptions: after[i].exceptions }
      and after[i].exceptions
        == if i == omission.giver {
          offer.exceptions + omission.exceptions
        } else {
          offer.exceptions
        }
  }
}

// What the preview draws.
pub fn Remedy.changes(self) -> List<Change> {
  claim every i, offer in @culprits {
    offer == @mended()[i] or result.has(Change { before: offer, after: @mended()[i] })
  }

  claim every change in result {
    @culprits.has(change.before)
      and @mended().has(change.after)
      and change.before.id == change.after.id
  }

  mended = @mended()
  changes = List.filled_by(mended.size, i => Change { before: @culprits[i], after: mended[i] })
  changes.filter(change => change.before != change.after)
}

// The plan that's previewed, and that Apply saves.
pub fn Remedy.applied(self, plan: Plan) -> Plan {
  spec suits = plan.has_distinct_keys() and plan.has_each_once(@culprits)
  claim if suits {
    result.has_distinct_keys() and result.has_each_once(@mended())
  }

  // Nothing else changes.
  claim identical(result, Plan { ..plan, offers: result.offers })
  claim if suits {
    plan.offers.all(offer => @culprits.has(offer) or result.offers.has(offer))
  }

  claim result.offers.all(offer => plan.offers.has(offer) or @mended().has(offer))

  plan.with_offers(@mended())
}

// Once a trim or a ban is applied, no shopper gets all of its offers in one sale from today on.
pub proof fn stacking_stops(
  remedy: Remedy,
  plan: Plan,
  product: Product,
  region: Region,
  day: Day,
  sale: Sale,
) {
  require plan.has_distinct_keys() and plan.has_each_once(remedy.culprits)
  require remedy.method is not :leave_out(_)
  require if remedy.method is :trim(trim, _) { trim.today <= day }

  require sale == remedy.applied(plan).shelf(product, region, day).sell(sale.quantity)
  claim not remedy.culprits.all(offer => sale.offers.any(used => used.id == offer.id))

  (mended, after) = (remedy.mended(), remedy.applied(plan))
  never_all_used(after, mended, sale.offers, day)
}

// Leaving out takes the chosen offer off the losses from today on. Everywhere else it runs as it
// did, and so does every other offer.
pub proof fn leaves_out_just_losses(
  remedy: Remedy,
  omission: Omission,
  losses: [Loss],
  plan: Plan,
  product: Product,
  region: Region,
  day: Day,
) {
  require plan.has_distinct_keys() and plan.has_each_once(remedy.culprits)
  require remedy.method == :leave_out(omission)
    and are_exact(omission.exceptions, losses, omission.today)

  spec giver = remedy.culprits[omission.giver]
  spec is_given_up = day >= omission.today and is_lost(losses, product.sku, region, day)
  spec after = remedy.applied(plan)
  claim if is_given_up {
    after.shelf(product, region, day).offers.all(it => it.id != giver.id)
  }

  claim after.offers.all(it => plan.has_offer(it.id))
  claim every was in plan.offers {
    any now in after.offers {
      now == Offer { ..was, exceptions: now.exceptions }
        and now.runs(product.sku, region, day)
          == (was.runs(product.sku, region, day) and not (is_given_up and was.id == giver.id))
    }
  }
}
