// Which part of the calendar is on the screen.
import locale
import ../rules/days { Day, Span, first_day, monday_of, nearest_day }
import ../rules/offer { Region }

pub table Zoom | label: Str | days: Int {
  two_weeks    | "2 weeks"  | 14
  six_weeks    | "6 weeks"  | 42
  quarter      | "13 weeks" | 91
}

const phone_width = 700

pub var today = local_today()
pub var zoom = if Window.size().0 < phone_width { Zoom.two_weeks } else { Zoom.six_weeks }
pub var region: Region? = none
pub var picked_day: Day? = none
var start = monday_of(local_today())

pub live regions: List<Region> = if @region is some(chosen) { [chosen] } else { Region.all }
pub live period = Span { first: @start, last: nearest_day(@start + @zoom.days - 1) }

pub fn local_today() -> Day {
  date = locale.local_date(Clock.now()) else return first_day
  nearest_day(date.day_number())
}

// The page may be left open overnight.
task follow_today {
  loop {
    await Window.wait_for(["focus"])
    check_today()
  }
}

// A page that keeps the focus isn't told of midnight, so call this before relying on `today`.
pub fn check_today() { @today = local_today() }

pub fn set_zoom(chosen: Zoom) { @zoom = chosen }
pub fn set_region(chosen: Region?) { @region = chosen }
pub fn pick_day(day: Day) { @picked_day = day }
pub fn move_weeks(weeks: Int) { @start = nearest_day(@start + 7 * weeks) }
pub fn go_to(day: Day) { @start = monday_of(day) }

// Moves the calendar, and drops the region filter, only if they hide what's to be seen.
pub fn bring_into_view(span: Span, regions: [Region]) {
  @start = start_showing(span)
  if @region is some(chosen) and not regions.has(chosen) { @region = none }
}

// The first day in view, once these days have been brought into it.
pub fn start_showing(span: Span) -> Day {
  if @period.overlap(span) is none { monday_of(nearest_day(span.first - 4)) } else { @start }
}

// The dates that a new offer starts out with, unless it's drawn.
pub fn first_week() -> Span {
  first = if @period.has(@today) { @today } else { @period.first }
  Span { first, last: nearest_day(first + 6) }
}
