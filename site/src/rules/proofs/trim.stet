// Why it's enough to try pairs. If some spans have no day in common, then two of them have none.
part of trim

spec fn is_no_larger(best: Trim?, spans: [Span], earlier: Size, later: Size, today: Day) -> Bool {
  other = trim_between(spans, earlier, later, today) else return true
  best is some(trim) and trim.days <= other.days
}

spec fn first_to_end(spans: [Span]) -> Int {
  require spans.size > 0
  claim 0 <= result < spans.size and spans.all(span => spans[result].last <= span.last)

  end = spans.size - 1
  if end == 0 { return 0 }
  found = first_to_end(spans[..end])
  if spans[end].last < spans[found].last { end } else { found }
}

proof fn loses_at_least(kept: [Span], spans: [Span], i: Int, j: Int) {
  require kept.size == spans.size and i != j
  require every k in 0..spans.size { kept[k].size() <= spans[k].size() }
  claim days_lost(kept, spans) >= lost_at(kept, spans, i) + lost_at(kept, spans, j)

  if spans.size > 0 {
    loses_at_least(kept[..kept.size - 1], spans[..spans.size - 1], i, j)
  }
}

spec fn lost_at(kept: [Span], spans: [Span], i: Int) -> Int {
  if 0 <= i < spans.size and i < kept.size { spans[i].size() - kept[i].size() } else { 0 }
}

proof fn pairs_are_enough(best: Trim?, spans: [Span], today: Day) {
  require every i in 0..spans.size {
    every j in 0..spans.size { is_no_larger(best, spans, i, j, today) }
  }

  claim every kept: [Span] {
    if spans.size >= 2 and all_meet(spans, today) and separates(kept, spans, today) {
      best is some(trim) and trim.days <= days_lost(kept, spans)
    }
  } by {
    beats(best, spans, kept, today)
  }
}

proof fn beats(best: Trim?, spans: [Span], kept: [Span], today: Day) {
  require every i in 0..spans.size {
    every j in 0..spans.size { is_no_larger(best, spans, i, j, today) }
  }

  require spans.size >= 2 and all_meet(spans, today) and separates(kept, spans, today)
  claim best is some(trim) and trim.days <= days_lost(kept, spans)

  earlier = first_to_end(kept)
  if kept[earlier].last < today {
    // It has lost every day from today on, which parts it from any other.
    loses_at_least(kept, spans, earlier, if earlier == 0 { 1 } else { 0 })
  } else if kept.find_where(span => span.first > kept[earlier].last) is some(later) {
    loses_at_least(kept, spans, earlier, later)
  } else {
    // If none starts after the first to end, then they all share its last day, and aren't separate.
    prove kept.all(span => span.has(kept[earlier].last))
  }
}
