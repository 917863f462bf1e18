import test_tabs { BrowserTab, css, open_tab }

with test_tabs

fn tag(tab: BrowserTab) -> Text { tab.texts(css(".tag > *")).join(" ") }

test "a price opens as its receipt, in a region that has it" {
  tab = open_tab("/")
  tab.click("Toallitas húmedas, 15–17 Mar: 3 for $87.84, below cost")
  expect tab.value("Bought in") == "occidente"
  expect tab.texts(css("dialog dd"))
    == ["$164.70", "−$32.94", "−$43.92", "$87.84", "$93.60", "−$5.76"]
  expect tag(tab) == "Oferta 3 por $87.84 Antes $164.70"
  tab.type("Bought in", "Noreste")
  expect tag(tab) == "Oferta 3 por $109.80"
  tab.type("Units", "")
  expect tab.is_visible("Enter a day, and from 1 to 999 units.")
}

test "it says why an offer that's running wasn't used" {
  tab = open_tab("/")
  tab.click("Pasta dental, 8–11 Mar: 2 for $69.00")
  expect tab.texts(css(".notes li"))[0]
    == "Semana de higiene (15% off) can't combine with Sonrisa sana, and comes to $72.24 by itself."
  tab.type("Units", "3")
  expect tag(tab) == "Oferta 3 por $108.36"
  tab.type("Units", "1")
  expect tab.texts(css(".notes li"))[0] == "Sonrisa sana (2 for $69) needs 2 units."
}

test "a tag leaves out a regular price that's too new, though its offer asks for it" {
  tab = open_tab("/")
  tab.click("Shampoo anticaspa, 27 Mar – 5 Apr: $79.00")
  expect tag(tab) == "Oferta $79.00"
  expect tab.texts(css(".notes li"))
    == ["By 27 Mar, $109.00 has stood for 8 days, short of the 14 that a regular price needs."]
  tab.type("Bought on", "2027-04-06")
  expect tag(tab) == "Precio $109.00"
}
