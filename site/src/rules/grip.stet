// What dragging a bar does to its dates.
import ./days { Span, nearest_day }

pub type Grip = whole | start | end

// An end stops when it reaches the other, so a bar always keeps a day.
pub fn Grip.pull(self, span: Span, days: Int) -> Span {
  match self {
    :whole => span.moved(days)
    :start => Span { first: min(nearest_day(span.first + days), span.last), last: span.last }
    :end => Span { first: span.first, last: max(nearest_day(span.last + days), span.first) }
  }
}
