// Dates and lists, as the page writes them.
import ../rules/days { Day, Span, date_of, last_day }
import ../rules/early { EarlyOffer }
import ../rules/offer { Region }

const months: List<Text> = [
  "Jan", "Feb", "Mar", "Apr", "May", "Jun", "Jul", "Aug", "Sep", "Oct", "Nov", "Dec",
]

pub fn day_text(day: Day) -> Text {
  date = date_of(day)
  "{date.day} {months[date.month - 1]}"
}

pub fn days_text(count: Int) -> Text { count.with_noun("day", "days") }

// The years are only given if they differ.
pub fn span_text(span: Span) -> Text {
  (first, last) = (date_of(span.first), date_of(span.last))
  if first == last { return day_text(span.first) }
  if span.last == last_day { return "from {day_text(span.first)} on" }
  if first.year != last.year {
    return "{day_text(span.first)} {first.year} – {day_text(span.last)} {last.year}"
  }

  if first.month == last.month { return "{first.day}–{day_text(span.last)}" }
  "{day_text(span.first)} – {day_text(span.last)}"
}

pub fn span_with_year(span: Span) -> Text {
  year = date_of(span.first).year
  if span.last == last_day and span.size() > 1 { return "from {day_text(span.first)} {year} on" }
  if date_of(span.last).year == year { "{span_text(span)} {year}" } else { span_text(span) }
}

// The year is left out only if the span starts in this one.
pub fn dated(span: Span, today: Day) -> Text {
  if date_of(span.first).year == date_of(today).year {
    span_text(span)
  } else {
    span_with_year(span)
  }
}

pub fn dated_day(day: Day, today: Day) -> Text { dated(Span { first: day, last: day }, today) }

// A list that's longer than `most` ends with a count of the rest.
pub fn listed(items: [Text], most: Size = 99) -> Text {
  if items.size > most {
    return "{items[..most].join(", ")} and {items.size - most} more"
  }

  if items.size < 2 { return items.join("") }
  "{items[..items.size - 1].join(", ")} and {items[items.size - 1]}"
}

pub fn regions_text(regions: [Region]) -> Text {
  named = Region.all.filter(region => regions.has(region))
  if named.size == Region.all.size { "All regions" } else { listed(named.map(it => "{it.label}")) }
}

pub fn lost_antes_text(harmed: [EarlyOffer]) -> Text {
  "It would then be too soon for {listed(harmed.map(it => it.offer.name))} to say “Antes”."
}
