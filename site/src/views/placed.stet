import ../rules/days { Span }
import ../state/viewing

// A box that lies over its days on one of the calendar's tracks, if any of them are in view. One
// that's inside another box is placed `within` that box's days.
pub view Placed(span: Span, within: Span? = none, children: view(), ...div) {
  live frame = within?.overlap(viewing.period) else viewing.period

  if span.overlap(@frame) is some(seen) {
    <div
      class="placed"
      class.cut-start={seen.first != span.first}
      class.cut-end={seen.last != span.last}
      style.--from={seen.first - @frame.first}
      style.--days={@frame.size()}
      style.--length={seen.size()}
      ...
    >
      children()
    </div>
  }
}
