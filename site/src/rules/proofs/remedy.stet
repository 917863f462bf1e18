// Why a remedy works. A sale's offers share a day and all combine, and the mended offers don't.
part of remedy

proof fn never_all_used(plan: Plan, mended: [Offer], used: [Offer], day: Day) {
  require plan.has_distinct_keys() and plan.has_each_once(mended)
  require not all_meet(dates(mended), day)
    or (mended.size >= 2 and not can_combine(mended[0], mended[1]))
  require every offer in used { plan.offers.has(offer) and offer.span.has(day) }
  require every a in used { used.all(b => a == b or can_combine(a, b)) }
  claim not mended.all(offer => used.any(it => it.id == offer.id))

  // The plan has one offer for each id, so one that's used is the mended version.
  prove every offer in mended {
    if used.any(it => it.id == offer.id) { used.has(offer) }
  }
}
