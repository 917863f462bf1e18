import test_tabs { BrowserTab, css, open_tab, role }
import ../rules/fixtures { except, exception, jabon_and_talco, on_jabon }
import ./helpers { add_exception, form_notes, open_offer, open_plan, stored_plan, verdict_of }

with test_tabs

const quincena = "Quincena del bebé, 20% off, 15–26 Mar"

test "a new offer is checked against everyone else's as it's typed" {
  tab = open_tab("/")
  tab.click("New offer")
  tab.type("Name", "Piel suave")
  tab.type("First day", "2027-03-25")
  tab.type("Last day", "2027-03-28")
  tab.type("Discount", "Pesos off")
  tab.type("Pesos off each", "21.10")
  tab.type(css("#products"), "pomada")
  tab.click(role(:option, "Pomada de zinc"))
  expect form_notes(tab) == ["None of its sales is below cost."]
  tab.type("Pesos off each", "21.11")
  expect form_notes(tab) == ["Below cost with Quincena del bebé: Pomada de zinc, 25–26 Mar."]
  tab.click("Save offer")
  expect tab.is_visible("Piel suave, $21.11 off, 25–28 Mar")
  expect verdict_of(tab) == "4 products sell below cost on 9 days"
}

test "a form that's half filled says what's missing, and saves nothing" {
  tab = open_tab("/")
  tab.click("New offer")
  expect form_notes(tab).is_empty()
  tab.click("Save offer")
  expect form_notes(tab) == ["Give the offer a name."]
  tab.type("Name", "Lleva más")
  tab.type("Last day", "2027-02-28")
  expect form_notes(tab) == ["The last day can't be before the first."]
  tab.type("Last day", "0027-03-05")
  expect form_notes(tab) == ["Enter the last day, in a year from 2000 to 2099."]
  tab.type("Last day", "2027-03-01")
  tab.type("Discount", "Multibuy, like 3×2")
  tab.type("Pay for", "3")
  expect form_notes(tab)
    == ["Shoppers have to pay for at least one unit, and fewer than they take."]
  tab.type("Take", "4")
  tab.click("Save offer")
  expect form_notes(tab) == ["Choose at least one product."] and tab.stored(:local, "plan") is none
  tab.click("Add all Baby")
  tab.click("Add all Baby")
  expect tab.count(css(".chip")) == 4
  tab.click("Save offer")
  expect tab.is_visible("Lleva más, 4×3, 1 Mar")
}

test "regions and rules for combining decide where a clash is" {
  tab = open_tab("/")
  tab.click(quincena)
  tab.click(role(:checkbox, "Centro"))
  tab.click("Save offer")
  expect tab.texts(css(".clash .reach"))[0] == "Pañales etapa 3 and Toallitas húmedas · Occidente"
  tab.click(quincena)
  tab.click("Multibuys")
  tab.click("Save offer")
  expect verdict_of(tab) == "1 product sells below cost on 4 days" and tab.count(css(".bar")) == 7
}

test "the warning about the regular price goes on the day that it has stood long enough" {
  tab = open_tab("/")
  tab.click("Adiós caspa, Now $79, 27 Mar – 5 Apr")
  tab.type("First day", "2027-04-01")
  expect form_notes(tab)[1]
    == "Some tags can't say “Antes”, as the price won't have stood for 14 days."
  tab.type("First day", "2027-04-02")
  expect form_notes(tab) == ["None of its sales is below cost."]
}

test "Escape asks before it throws away what was typed" {
  tab = open_tab("/")
  tab.click(quincena)
  tab.type("Percent", "5")
  tab.press("escape")
  tab.click("Keep editing")
  expect tab.value("Percent") == "5"
  tab.press("escape")
  tab.click("Discard")
  tab.click(quincena)
  expect tab.value("Percent") == "20"
}

test "a deleted offer can be brought back, and another tab that has it open is told" {
  (tab, other) = (open_tab("/"), open_tab("/"))
  other.click(quincena)
  tab.click(quincena)
  tab.click("Delete")
  expect not tab.is_visible(quincena)
  expect other.is_visible("Another tab has changed this offer. Saving replaces its change.")
  tab.press("ctrl+z")
  expect tab.is_visible(quincena)
}

test "an offer isn't blamed for a loss that others cause on its products" {
  tab = open_tab("/")
  tab.click("New offer")
  tab.type("Name", "Un peso")
  tab.type("Last day", "2027-03-29")
  tab.type("Percent", "1")
  tab.click("Add all Toiletries")
  expect form_notes(tab) == ["Below cost already: Protector solar FPS 50, 29 Mar."]
}

test "an offer can refuse another by name, and the other's form says so" {
  tab = open_tab("/")
  tab.click(quincena)
  tab.type(css("#never-with"), "maraton")
  tab.click(role(:option, "Maratón de pañales"))
  expect form_notes(tab) == ["None of its sales is below cost."]
  tab.click("Save offer")
  tab.click("Maratón de pañales, 3×2, 3–17 Mar")
  expect tab.is_visible("Quincena del bebé won't combine with it.")
}

test "an offer's form warns if it would cost a colleague's offer its regular price" {
  tab = open_tab("/")
  tab.click("New offer")
  tab.type("Name", "Un poco")
  tab.type("Percent", "1")
  tab.click("Add all Baby")
  expect form_notes(tab) == [
    "None of its sales is below cost.",
    "It would then be too soon for Quincena del bebé to say “Antes”.",
  ]
  tab.type("Last day", "2027-03-14")
  expect form_notes(tab) == ["None of its sales is below cost."]
}

test "the warnings wait for a name, and go with it" {
  tab = open_tab("/")
  for step in ["New offer", "Add all Toiletries"] { tab.click(step) }
  expect form_notes(tab).is_empty()
  tab.type("Name", "U")
  expect form_notes(tab)[0] == "None of its sales is below cost."
  tab.type("Name", " ")
  tab.click("Save offer")
  expect form_notes(tab) == ["Give the offer a name."]
}

const with_one_offer = jabon_and_talco([on_jabon("A", 5, 20, 25)])

fn search(tab: BrowserTab, id: Str, text: Str) {
  tab.type(css("#{id}"), text)
  tab.press("enter")
}

test "Enter in a search picks a match or does nothing, and in Name it saves" {
  set_time_limit(120s)
  tab = open_plan(with_one_offer)
  tab.click("New offer")
  tab.type("Name", "Nueva")
  search(tab, "products", "jabon")
  expect tab.count(css(".chip")) == 1 and tab.has_text(css(".chip"), "Jabón")
  tab.press("enter")
  expect stored_plan(tab) == with_one_offer
  for id in ["products", "never-with"] { search(tab, id, "champu") }
  add_exception(tab, "2027-03-02", "2027-03-03")
  search(tab, "left-out-1", "talco")
  search(tab, "left-out-1", "champu")
  expect stored_plan(tab) == with_one_offer and tab.value("Name") == "Nueva"

  tab.press_in("Name", "enter")
  saved_offer = stored_plan(tab).offers[1]
  expect saved_offer.name == "Nueva" and saved_offer.skus == ["Jabón"]
  expect saved_offer.never_with.is_empty()
  expect saved_offer.exceptions == [exception(2, 3, skus: ["Talco"])]
}

// It finds the searches on the page, so one that's added later is tried too.
test "Enter saves from each of the form's text fields, and never from a search" {
  set_time_limit(180s)
  left_out = except(on_jabon("B", 5, 2, 9), [exception(3, 4, skus: ["Talco"])])
  plan = with_one_offer.with_offers([left_out])
  tab = open_plan(plan)
  open_offer(tab, "B")
  tab.type("Scheduled by", "Beto")
  pickers = tab.texts(css(".picker > label"))
  expect pickers.size >= 3 and tab.count(css("form [role=combobox]")) == pickers.size
  for label in pickers {
    for text in ["", " ", "champu"] {
      for key in ["enter", "shift+enter", "ctrl+enter"] {
        tab.type(role(:field, label), text)
        tab.press(key)
        expect stored_plan(tab) == plan
      }
    }
  }

  tab.click("Cancel")
  for field in ["Name", "Scheduled by", "First day", "Percent", "Left out from"] {
    open_offer(tab, "B")
    tab.type("Scheduled by", field)
    tab.press_in(field, "enter")
    expect stored_plan(tab).offers[1].owner == field
  }
}
