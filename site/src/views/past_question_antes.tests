// The warning beside "Change it from today".
import json
import random
import test_tabs { BrowserTab, css, role }
import ../rules/fixtures { jabon_and_talco, on_jabon, with_antes }
import ../rules/offer { Offer }
import ./helpers { form_notes, open_offer, open_plan }

with test_tabs

const in_centro = with_antes(Offer { ..on_jabon("A", 20, -19, 9), regions: [:centro] })

fn in_sureste(first: Int, last: Int) -> Offer {
  Offer { ..on_jabon("B", 5, first, last), regions: [:sureste] }
}

fn save_toggling(tab: BrowserTab, region: Str) {
  open_offer(tab, "A")
  tab.press_in(role(:checkbox, region), "space")
  tab.press_in("Name", "enter")
}

fn warnings(tab: BrowserTab) -> List<Text> { tab.texts(css(".past-question .warning")) }

test "adding a region from today warns if an offer ended there too lately" {
  is_too_soon = each(true, false)
  b = if is_too_soon { in_sureste(-15, -13) } else { in_sureste(-16, -14) }
  tab = open_plan(jabon_and_talco([in_centro, b]))
  save_toggling(tab, "Sureste")
  warned = warnings(tab)
  expect form_notes(tab) == ["None of its sales is below cost."]
  tab.click("Change it from today")
  cards = tab.texts(css(".early .reach"))
  if is_too_soon {
    expect warned == [
      "With “Change it from today”, some tags can't say “Antes”, as the price won't have stood for 14 days.",
    ]
    expect cards == ["Jabón: $100.00 stands for only 13 of 14 days, as B ends on 15 Feb. Sureste."]
  } else {
    expect warned.is_empty() and cards.is_empty()
  }
}

fn has_card(tab: BrowserTab) -> Bool { tab.texts(css(".early .culprit button")).has("A") }

test "the question warns exactly when the choice leaves the offer with a card" {
  set_time_limit(240s)
  var rng = random.new(1), cards = 0
  tab = open_plan(jabon_and_talco([]))
  for i in 0..32 {
    (is_in_sureste, toggled, sees_past) = (i % 2 == 0, ["Sureste", "Centro"][i / 2 % 2], i % 8 < 4)

    // B ends about 14 days before A begins in its region.
    first = rng.below(10) - if is_in_sureste { 18 } else { 38 }
    b = Offer {
      ..with_antes(in_sureste(first, first + 2)),
      regions: if is_in_sureste { [:sureste] } else { [:centro] },
    }

    a = Offer { ..in_centro, regions: [:noreste, :centro], shows_regular_price: rng.below(6) > 0 }

    tab.store(:local, "plan", json.encode(jabon_and_talco([a, b])))
    tab.click("Today")
    if sees_past { tab.click("A week earlier") }
    save_toggling(tab, toggled)
    was_warned = not warnings(tab).is_empty()
    tab.click("Change it from today")
    expect has_card(tab) == was_warned
    if was_warned { cards += 1 }
  }

  expect 8 < cards < 24
}

test "the warning covers past days that the save will bring into view" {
  b = Offer { ..in_sureste(-25, -23), regions: [:centro] }
  tab = open_plan(jabon_and_talco([Offer { ..in_centro, regions: [:noreste, :centro] }, b]))
  tab.click("A week later")
  open_offer(tab, "A")
  leaves_view = each(true, false)
  if leaves_view { tab.type("Last day", "2027-03-05") }
  tab.press_in(role(:checkbox, "Centro"), "space")
  tab.click("Save offer")
  expect warnings(tab).is_empty() == not leaves_view
  tab.click("Change it from today")
  expect has_card(tab) == leaves_view
}

test "the warning follows what another tab saves while the question is open" {
  tab = open_plan(jabon_and_talco([in_centro]))
  save_toggling(tab, "Sureste")
  expect warnings(tab).is_empty()
  tab.store(:local, "plan", json.encode(jabon_and_talco([in_centro, in_sureste(-15, -13)])))
  expect warnings(tab).size == 1
}
