import ../rules/fixtures { march, span }

expect span_text(span(3, 3)) == "3 Mar"
expect span_text(span(3, 17)) == "3–17 Mar"
expect span_text(span(29, 32)) == "29 Mar – 1 Apr"
expect span_with_year(span(3, 369)) == "3 Mar 2027 – 3 Mar 2028"
expect dated(span(3, 4), march(1)) == "3–4 Mar"
expect dated(span(369, 370), march(1)) == "3–4 Mar 2028"

expect listed([]) == "" and listed(["a"]) == "a" and listed(["a", "b", "c"]) == "a, b and c"
expect listed(["a", "b", "c", "d"], most: 2) == "a, b and 2 more"

test "no span reads like the same days of another year" (a: Day, b: Day, today: Day) {
  // A list price runs to the end of the calendar, which a drawn day seldom is.
  days = Span { first: min(a, b), last: each(min(a, b), max(a, b), last_day) }
  year = date_of(days.first).year
  expect span_with_year(days).contains("{year}")
  expect dated(days, today).contains("{year}") or year == date_of(today).year
}
