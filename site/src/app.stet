import icons { Icon }
import ./views/board { Board }
import ./views/findings { Findings }

view Page() {
  <div class="app">
    <header class="top">
      <h1><Icon name={icons.layers}/>"Empalme" <small>"Promotions calendar"</small></h1>
    </header>
    <main><CalendarScreen/></main>
  </div>
}

view CalendarScreen() {
  <div class="calendar-screen">
    <Board/>
    <aside class="findings" aria-label="Findings" tabindex="-1"><Findings/></aside>
  </div>
}
