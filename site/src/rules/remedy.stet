// The two ways to stop some offers from stacking.
import ./days { Day }
import ./offer { Offer }
import ./trim { Trim, smallest_trim }

pub type Method = trim(trim: Trim, handover: Day) | keep_apart

pub type Remedy { pub readonly culprits: List<Offer>, pub readonly method: Method }
pub data Change { before: Offer, after: Offer }

pub fn trimming(culprits: [Offer]) -> Remedy? {
  spans = culprits.map(offer => offer.span)
  trim = try smallest_trim(spans)
  Remedy { culprits, method: :trim(trim, trim.usual_handover(spans)) }
}

// The dates stay, and the first of them no longer combines with the second.
pub fn keeping_apart(culprits: [Offer]) -> Remedy? {
  if culprits.size < 2 { return none }
  Remedy { culprits, method: :keep_apart }
}

pub fn Remedy.hand_over_on(edit self, day: Int) {
  :trim(trim, _) = @method else return
  @method = :trim(trim, day.clamp(trim.handovers.first, trim.handovers.last))
}

pub fn Remedy.changes(self) -> List<Change> {
  var changes = @culprits.map(offer => Change { before: offer, after: offer })
  match @method {
    :trim(trim, handover) => {
      spans = trim.applied(@culprits.map(offer => offer.span), handover)
      for i, span in spans { changes[i].after.span = span }
    }
    :keep_apart => changes[0].after.never_with.push(@culprits[1].id)
  }

  changes.filter(change => change.before != change.after)
}

// Whether it takes away days that are already over.
pub fn Change.rewrites_past(self, today: Day) -> Bool {
  (before, after) = (@before.span, @after.span)
  (after.first > before.first and before.first < today)
    or (after.last < before.last and after.last + 1 < today)
}
