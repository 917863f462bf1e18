import ../rules/days { Span }
import ../state/viewing

// A box that lies over its days on one of the calendar's tracks, if any of them are in view.
pub view Placed(span: Span, children: view(), ...div) {
  if span.overlap(viewing.period) is some(seen) {
    <div
      class="placed"
      class.cut-start={seen.first != span.first}
      class.cut-end={seen.last != span.last}
      style.--from={seen.first - viewing.period.first}
      style.--length={seen.size()}
      ...
    >
      children()
    </div>
  }
}
