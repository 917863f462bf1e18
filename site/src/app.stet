import icons { Icon }
import widgets/dialog
import widgets/shortcuts { Command }
import widgets/tabs
import widgets/toasts
import widgets/tooltips
import ./state/asking
import ./state/editing
import ./state/gesture
import ./state/preview
import ./state/saved
import ./state/viewing
import ./views/board { Board }
import ./views/findings { Findings }
import ./views/offer_editor { OfferEditor }
import ./views/past_question { PastQuestion }
import ./views/plan_menu { PlanMenu }
import ./views/price_table { PriceTable }
import ./views/products { ProductsScreen }
import ./views/remedies { PreviewCard }
import ./views/rules_screen { RulesScreen }

table Screen | label: Str {
  calendar   | "Calendar"
  products   | "Products"
  rules      | "Rules"
}

type Shortcut = undo | redo | cancel

const commands: List<Command<Shortcut>> = [
  Command { id: :undo, label: "Undo", keys: "mod+z" },
  Command { id: :redo, label: "Redo", keys: "mod+shift+z" },
  Command { id: :cancel, label: "Cancel a drag or a preview", keys: "escape" },
]

fn run(shortcut: Shortcut) {
  match shortcut {
    :undo => saved.undo()
    :redo => saved.redo()
    :cancel => {
      gesture.cancel()
      preview.cancel()
    }
  }
}

view Page() {
  var screen = Screen.calendar
  var listener = shortcuts.Listener()

  <div class="app" on.keydown={if @listener.press(event, commands) is some(id) { run(id) }}>
    <header class="top">
      <h1><Icon name={icons.layers}/>"Empalme" <small>"Promotions calendar"</small></h1>
      <tabs.Tabs
        id="screens"
        aria-label="Screens"
        items={Screen.all}
        selected={@screen}
        on.select={@screen = value}
      >
        view label(screen) { {screen.label} }
      </tabs.Tabs>
      <Actions/>
    </header>
    <main>
      if saved.is_unreadable {
        <p class="alert warning">"The saved plan couldn't be read, so this is the sample."</p>
      }
      <tabs.Panel id="screens">
        match @screen {
          :calendar => <CalendarScreen/>
          :products => <ProductsScreen/>
          :rules => <RulesScreen/>
        }
      </tabs.Panel>
    </main>
    if editing.opened is some(offer) { <OfferEditor key={offer.id} opened={offer}/> }
    if asking.question is some(question) {
      <PastQuestion key={asking.times_asked} question={question}/>
    }
    <dialog.ConfirmDialog/>
    <toasts.ToastList/>
    <tooltips.Tooltips/>
  </div>
}

view Actions() {
  <div class="row actions">
    <button
      class="ghost icon"
      aria-label="Undo"
      data-tip="Undo"
      disabled={not saved.can_undo}
      on.click={saved.undo()}
    >
      <Icon name={icons.undo_2}/>
    </button>
    <button
      class="ghost icon"
      aria-label="Redo"
      data-tip="Redo"
      disabled={not saved.can_redo}
      on.click={saved.redo()}
    >
      <Icon name={icons.redo_2}/>
    </button>
    <PlanMenu/>
    <button
      class="primary"
      aria-label="New offer"
      on.click={editing.open_new(viewing.first_week())}
    >
      <Icon name={icons.plus}/><span class="wide-only">"New offer"</span>
    </button>
  </div>
}

view CalendarScreen() {
  <div class="calendar-screen">
    <Board/>
    <aside class="findings" aria-label="Findings" tabindex="-1">
      if preview.remedy is some(remedy) { <PreviewCard remedy={remedy}/> } else { <Findings/> }
    </aside>
    <PriceTable/>
  </div>
}
