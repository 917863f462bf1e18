// Saving an offer that names a product which has been deleted.
import json
import test_tabs { BrowserTab, css, open_tab, role }
import ../rules/fixtures { except, exception, jabon_and_talco, on_both, on_jabon, product }
import ../rules/offer { Offer }
import ../rules/plan { Plan }
import ./helpers { choices, choose_file, form_notes, open_offer, open_plan, stored_plan }

with test_tabs

fn delete_elsewhere(name: Str) {
  other = open_tab("/")
  for step in ["Products", name, "Delete", "Delete it"] { other.click(step) }
}

test "an offer can't be saved on just a product that another tab has deleted" {
  tab = open_tab("/")
  tab.click("Días de playa, 25% off, 29 Mar – 9 Apr")
  delete_elsewhere("Protector solar FPS 50")
  tab.click("Save offer")
  expect form_notes(tab) == ["Choose at least one product."]
}

test "an open form asks for another product for an exception whose only one is deleted" {
  tab = open_plan(jabon_and_talco([
    except(on_both("A", 10, 2, 9), [exception(3, 4, skus: ["Talco"])]),
  ]))
  open_offer(tab, "A")
  tab.type("Scheduled by", "Beto")
  delete_elsewhere("Talco")
  tab.click("Save offer")
  expect form_notes(tab) == ["Choose at least one product for exception 1."]
  expect stored_plan(tab).offers == [on_jabon("A", 10, 2, 9)]
  for step in ["Remove exception 1", "Save offer"] { tab.click(step) }
  expect stored_plan(tab).offers == [Offer { ..on_jabon("A", 10, 2, 9), owner: "Beto" }]
}

fn tab_asking_about(running_offer: Offer) -> BrowserTab {
  tab = open_plan(jabon_and_talco([running_offer]))
  open_offer(tab, "A")
  tab.press_in(role(:checkbox, "Centro"), "space")
  tab.click("Save offer")
  tab
}

test "a product that's deleted while the question is open stays off the offer and its exceptions" {
  set_time_limit(120s)
  left_out = [exception(3, 4, skus: ["Talco"]), exception(6, 7, skus: ["Talco", "Jabón"])]
  tab = tab_asking_about(except(on_both("A", 10, -5, 9), left_out))
  delete_elsewhere("Talco")
  tab.click(each("Change it from today", "Correct the past"))
  [a] = stored_plan(tab).offers else panic("there's one offer")
  expect a.skus == ["Jabón"] and tab.count(css("dialog")) == 0
  expect a.exceptions.filter(it => it.skus != :all) == [exception(6, 7, skus: ["Jabón"])]

  for step in ["Plan", "Download it for a colleague", "Plan", "Add a colleague's plan…"] {
    tab.click(step)
  }

  choose_file(tab, "mine.json", tab.downloads()[0].text())
  expect tab.is_visible("0 offers and 0 products")
}

test "an offer whose only product is deleted while the question is open stays deleted" {
  tab = tab_asking_about(Offer { ..on_both("A", 10, -5, 9), skus: ["Talco"] })
  delete_elsewhere("Talco")
  tab.click(each("Change it from today", "Correct the past"))
  expect stored_plan(tab) == Plan { products: [product("Jabón")] } and choices(tab).is_empty()
  expect form_notes(tab) == ["Choose at least one product."]
}

test "a deletion that this tab hasn't heard of counts too, with no question to ask" {
  tab = open_plan(jabon_and_talco([]))
  tab.click("New offer")
  tab.type("Name", "Nueva")
  tab.click("Add all Toiletries")
  left = each([product("Jabón")].list(), [])
  tab.store(:local, "plan", json.encode(Plan { products: left }), is_heard: false)
  tab.click("Save offer")
  if left.is_empty() {
    expect stored_plan(tab) == Plan {}
    expect form_notes(tab) == ["Choose at least one product."]
  } else {
    expect stored_plan(tab).offers.map(it => it.skus) == [["Jabón"]]
  }
}

test "a plan that was saved with a deleted product still changes, and the offer's form mends it" {
  set_time_limit(120s)
  tab = open_plan(Plan { products: [product("Jabón")], offers: [on_both("A", 10, -5, 9)] })
  tab.press_in(css("#lane-A button"), "shift+right")
  expect stored_plan(tab).offers == [on_both("A", 10, -5, 10)]
  open_offer(tab, "A")
  tab.press_in(role(:checkbox, "Centro"), "space")
  for step in ["Save offer", "Change it from today"] { tab.click(step) }
  expect stored_plan(tab).offers.map(it => it.named_skus()) == [["Jabón"]]
}
