import test_tabs { css, open_tab }

with test_tabs

test "the order of discounts is stated" {
  tab = open_tab("/")
  tab.click("Rules")
  expect tab.texts(css(".order strong"))
    == ["Special price", "Percent off", "Pesos off", "Multibuy"]
}

test "it says that amounts include IVA" {
  tab = open_tab("/")
  tab.click("Rules")
  expect tab.is_visible("Costs and prices both include IVA.")
}

test "it describes the saving on a tag" {
  tab = open_tab("/")
  tab.click("Rules")
  expect tab.has_text(css(".rules"), "“Ahorras $20.00”, is the day's list price for the units")
}

test "the team's number of days decides what a tag may say, and can't be zero" {
  tab = open_tab("/")
  tab.click("Rules")
  for days in ["8", "0"] {
    tab.type("Days that it has to stand", days)
    tab.press("enter")
  }

  tab.reload()
  expect tab.count(css(".early")) == 0
  tab.click("Shampoo anticaspa, 27 Mar – 5 Apr: $79.00")
  expect tab.texts(css(".tag > *")) == ["Oferta", "$79.00", "Antes $109.00", "Ahorras $30.00"]
  tab.click("Close")
  tab.click("Rules")
  expect tab.value("Days that it has to stand") == "8"
}
