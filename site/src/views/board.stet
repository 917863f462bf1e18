// The calendar: its toolbar, its dates, and the lanes that share them.
import icons { Icon }
import ../rules/days { Span, date_of, nearest_day }
import ../rules/deal { Kind }
import ../rules/offer { Region }
import ../state/saved
import ../state/viewing { Zoom }
import ./lanes { OfferLanes }
import ./placed { Placed }
import ./price_map { Cuts, PriceLanes }
import ./price_table { PiecePicker }
import ./words { day_text, span_with_year }

pub view Board() {
  <section class="panel" aria-label="Calendar">
    <Toolbar/>
    <div class="board zoom-{viewing.zoom.name}" style.--days={viewing.period.size()}>
      <Dates/>
      <Cuts/>
      <OfferLanes/>
      <PiecePicker/>
      <PriceLanes/>
    </div>
    if saved.plan.products.is_empty() {
      <p class="empty">"Begin by adding what you sell, under Products."</p>
    } else {
      <Legend/>
    }
  </section>
}

view Toolbar() {
  <div class="toolbar">
    <div class="row">
      <h2 id="period">{span_with_year(viewing.period)}</h2>
      if saved.is_sample { <span class="badge">"Sample plan"</span> }
    </div>
    <div class="row stepper">
      <button class="ghost icon" aria-label="A week earlier" on.click={viewing.move_weeks(-1)}>
        <Icon name={icons.chevron_left}/>
      </button>
      <button class="ghost" on.click={viewing.go_to(viewing.today)}>"Today"</button>
      <button class="ghost icon" aria-label="A week later" on.click={viewing.move_weeks(1)}>
        <Icon name={icons.chevron_right}/>
      </button>
    </div>
    <select aria-label="Weeks shown" value={viewing.zoom} on.change={viewing.set_zoom(value)}>
      for zoom in Zoom.all { <option value={zoom.name}>{zoom.label}</option> }
    </select>
    <select aria-label="Region" value={viewing.region} on.change={viewing.set_region(value)}>
      <option value="">"All regions"</option>
      for region in Region.all { <option value={region.name}>{region.label}</option> }
    </select>
  </div>
}

view Dates() {
  <div class="lane dates" aria-hidden="true">
    <div class="lane-label"></div>
    <div class="track" id="dates">
      for number in viewing.period.first..=viewing.period.last {
        day = nearest_day(number)
        date = date_of(day)
        <Placed
          span={Span { first: day, last: day }}
          class="date"
          class.weekend={date.weekday() > 5}
          class.today={day == viewing.today}
        >
          if date.weekday() == 1 { <b>{day_text(day)}</b> }
          <span>"{date.day}"</span>
        </Placed>
      }
    </div>
  </div>
}

view Legend() {
  <ul class="legend" aria-label="Legend">
    for kind in Kind.all {
      <li><i class="swatch kind-{kind.name}"></i>{kind.label}</li>
    }
    <li><Icon name={icons.lock}/>"Never combines"</li>
    <li><i class="swatch gap"></i>"Partly left out"</li>
    <li><i class="swatch gap whole"></i>"All left out"</li>
    <li><i class="swatch on-offer"></i>"On offer"</li>
    <li><i class="swatch below-cost"></i>"Below cost"</li>
    <li class="end">"Click a price for its receipt"</li>
  </ul>
}
