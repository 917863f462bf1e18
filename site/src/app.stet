import icons { Icon }
import ./views/board { Board }

view Page() {
  <div class="app">
    <header class="top">
      <h1><Icon name={icons.layers}/>"Empalme" <small>"Promotions calendar"</small></h1>
    </header>
    <main><Board/></main>
  </div>
}
