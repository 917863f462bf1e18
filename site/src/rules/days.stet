// Days are numbered from 1 January 1970, so that the rules only add and compare.
import json { Json }
import time { Date }

// The calendar covers the years 2000 to 2099, which also catches a year that's half typed.
pub const first_day = 10_957
pub const last_day = 47_481

pub type Day = Int where first_day <= it <= last_day

// A run of days that includes both of its ends.
pub data Span { first: Day, last: Day } where first <= last
pub Span is Json

pub fn Span.has(self, day: Int) -> Bool { @first <= day <= @last }
pub fn Span.size(self) -> Int { @last - @first + 1 }

pub spec fn Span.is_within(self, other: Span) -> Bool {
  other.first <= @first and @last <= other.last
}

pub fn Span.overlap(self, other: Span) -> Span? {
  claim every day: Day {
    (@has(day) and other.has(day)) == (result?.has(day) else false)
  }

  (first, last) = (max(@first, other.first), min(@last, other.last))
  if first <= last { Span { first, last } } else { none }
}

// What's left on either side of the gap.
pub fn Span.without(self, gap: Span) -> List<Span> {
  claim every day: Int {
    result.any(side => side.has(day)) == (@has(day) and not gap.has(day))
  }

  var sides = List<Span>()
  if @first < gap.first {
    sides.push(Span { first: @first, last: min(@last, gap.first - 1) })
  }

  if gap.last < @last {
    sides.push(Span { first: max(@first, gap.last + 1), last: @last })
  }

  sides
}

// The same days as the fewest spans, in order.
pub fn joined(spans: [Span]) -> List<Span> {
  claim every day: Day {
    result.any(run => run.has(day)) == spans.any(span => span.has(day))
  }

  claim every i in 1..result.size { result[i - 1].last + 1 < result[i].first }

  sorted = spans.sorted_by(it => it.first)
  var runs = List<Span>()
  for at, span in sorted {
    invariant every day: Day {
      runs.any(run => run.has(day)) == sorted[..at].any(it => it.has(day))
    }

    if edit runs.last() is some(run) and span.first <= run.last + 1 {
      run.last = max(run.last, span.last)
    } else {
      runs.push(span)
    }
  }

  runs
}

pub fn nearest_day(number: Int) -> Day { number.clamp(first_day, last_day) }
pub fn day_of(date: Date) -> Day? { Day.of(date.day_number()) }
pub fn date_of(day: Day) -> Date { Date.from_day_number(day) }

expect "{date_of(first_day)} {date_of(last_day)}" == "2000-01-01 2099-12-31"

pub fn monday_of(day: Day) -> Day { nearest_day(day - date_of(day).weekday() + 1) }

// The span keeps its length, and stops at either end of the calendar.
pub fn Span.moved(self, days: Int) -> Span {
  claim result.size() == @size()

  shift = days.clamp(first_day - @first, last_day - @last)
  Span { first: @first + shift, last: @last + shift }
}
