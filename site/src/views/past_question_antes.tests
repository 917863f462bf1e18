// The warning beside "Change it from today".
import test_tabs { BrowserTab, css, role }
import ../rules/fixtures { jabon_and_talco, on_jabon, with_antes }
import ../rules/offer { Offer }
import ./helpers { open_offer, open_plan }

with test_tabs

const in_centro = with_antes(Offer { ..on_jabon("A", 20, -19, 9), regions: [:centro] })

fn in_sureste(first: Int, last: Int) -> Offer {
  Offer { ..on_jabon("B", 5, first, last), regions: [:sureste] }
}

fn save_toggling(tab: BrowserTab, region: Str) {
  open_offer(tab, "A")
  tab.press_in(role(:checkbox, region), "space")
  tab.press_in("Name", "enter")
}

fn warnings(tab: BrowserTab) -> List<Text> { tab.texts(css(".past-question .warning")) }

test "adding a region from today warns if an offer ended there too lately" {
  is_too_soon = each(true, false)
  b = if is_too_soon { in_sureste(-15, -13) } else { in_sureste(-16, -14) }
  tab = open_plan(jabon_and_talco([in_centro, b]))
  save_toggling(tab, "Sureste")
  warned = warnings(tab)
  expect tab.texts(css(".check p")) == ["None of its sales is below cost."]
  tab.click("Change it from today")
  cards = tab.texts(css(".early .reach"))
  if is_too_soon {
    expect warned == [
      "With “Change it from today”, some tags can't say “Antes”, as the price won't have stood for 14 days.",
    ]
    expect cards == ["Jabón: $100.00 stands for only 13 of 14 days, as B ends on 15 Feb. Sureste."]
  } else {
    expect warned.is_empty() and cards.is_empty()
  }
}
