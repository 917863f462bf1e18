// The smallest change of dates after which some offers never all run together from today on.
import ./days { Day, Span }

part proofs/trim

// One span ends the day before another takes over. `earlier` and `later` are their positions. That
// may be on any of the `handovers`, since those all take the same `days` off the two.
pub data Trim { earlier: Size, later: Size, handovers: Span, days: Int, today: Day }

pub spec fn all_meet(spans: [Span], today: Day) -> Bool {
  any day: Day { day >= today and spans.all(span => span.has(day)) }
}

pub fn share_a_day(spans: [Span], today: Day) -> Bool {
  claim result == all_meet(spans, today)

  day = max(today, spans.map(span => span.first).max() else today)
  spans.all(span => span.has(day))
}

// Each span keeps at least one of its own days and all of its past, and gains none. From today on,
// no day is left in all of them.
pub spec fn separates(kept: [Span], spans: [Span], today: Day) -> Bool {
  kept.size == spans.size and not all_meet(kept, today) and every i in 0..spans.size {
    kept[i].is_within(spans[i]) and keeps_past(kept[i], spans[i], today)
  }
}

spec fn keeps_past(kept: Span, span: Span, today: Day) -> Bool {
  every day in span.first..today { kept.has(day) or not span.has(day) }
}

pub spec fn days_lost(kept: [Span], spans: [Span]) -> Int {
  spans.sum(span => span.size()) - kept.sum(span => span.size())
}

// Returns none if there's no such trim, as for a single offer, or two that run for just one day.
pub fn smallest_trim(spans: [Span], today: Day) -> Trim? {
  claim if result is some(trim) { trim.today == today and trim.fits(spans) }
  claim all_meet(spans, today) or result is none

  // No other way of shortening them, at either end of any number of them, loses fewer days.
  claim every kept: [Span] {
    if spans.size >= 2 and all_meet(spans, today) and separates(kept, spans, today) {
      result is some(trim) and trim.days <= days_lost(kept, spans)
    }
  }

  if not share_a_day(spans, today) { return none }
  var best: Trim? = none
  for earlier in 0..spans.size {
    for later in 0..spans.size {
      trim = trim_between(spans, earlier, later, today) else continue
      if trim.days < (best?.days else Int.max_value()) { best = trim }
    }
  }

  proof pairs_are_enough(best, spans, today)
  best
}

fn trim_between(spans: [Span], earlier: Size, later: Size, today: Day) -> Trim? {
  (a, b) = (try spans.get(earlier), try spans.get(later))
  from = max(b.first, today)
  if earlier == later or a.last < from { return none }

  // A span that has begun can't start later, so the other has to end yesterday.
  (first, last) =
    (max(from, a.first + 1), min(a.last + 1, if b.first < today { today } else { b.last }))
  if last < first { return none }
  Trim { earlier, later, handovers: Span { first, last }, days: a.last - from + 1, today }
}

pub fn Trim.fits(self, spans: [Span]) -> Bool {
  trim_between(spans, @earlier, @later, @today) == self
}

// Changes just one offer if it can, and then the one that ends. Otherwise they share the days.
pub fn Trim.usual_handover(self, spans: [Span]) -> Day {
  require @fits(spans)
  claim @handovers.has(result)

  if @handovers.first == spans[@later].first { return @handovers.first }
  if @handovers.last == spans[@earlier].last + 1 { return @handovers.last }
  (@handovers.first + @handovers.last) / 2
}

pub fn Trim.applied(self, spans: [Span], handover: Day) -> List<Span> {
  require @fits(spans) and @handovers.has(handover)
  claim separates(result, spans, @today) and days_lost(result, spans) == @days

  var kept: List<Span> = copy spans
  kept[@earlier] = Span { first: spans[@earlier].first, last: handover - 1 }
  if spans[@later].first >= @today {
    kept[@later] = Span { first: handover, last: spans[@later].last }
  }

  kept
}
