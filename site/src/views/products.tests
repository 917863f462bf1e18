import test_tabs { css, open_tab }
import ../rules/fixtures { offer, product, refusing }
import ../rules/plan { Plan }
import ./helpers { open_plan, stored_plan, verdict_of }

with test_tabs

test "moving a price rise earlier lets it stand for long enough" {
  tab = open_tab("/")
  tab.click("Semana de higiene, 15% off, 8–14 Mar")
  tab.click("Delete")
  tab.click("Products")
  expect tab.texts(css("tbody tr:nth-child(5) > *"))
    == ["Shampoo anticaspa", "H201", "Toiletries", "$58.00", "$98.00", "$109.00 from 19 Mar"]
  tab.click("Shampoo anticaspa")
  tab.click("Add a price change")
  tab.type("Price 3", "109")
  tab.type("Start of price 3", "2027-03-19")
  tab.click("Save product")
  expect tab.is_visible("Two prices can't start on the same day.")
  tab.type("Start of price 3", "2027-03-13")
  tab.click("Save product")
  expect tab.is_visible("$109.00 from 13 Mar")
  tab.click("Calendar")
  expect tab.count(css(".early")) == 0
}

test "a new product needs a SKU of its own, and is then priced with the rest" {
  tab = open_tab("/")
  tab.click("Products")
  tab.click("Add a product")
  tab.type("Name", "Talco")
  tab.type("SKU code", " b101")
  tab.click("Save product")
  expect tab.is_visible("Another product has the SKU B101.")
  tab.type("SKU code", "B105")
  tab.click("Save product")
  expect tab.is_visible("Enter the cost, from $0.01 to $1,000,000.")
  tab.type("Our cost, in pesos", "20")
  tab.type("Price 1", "35.5")
  tab.click("Save product")
  tab.click("Calendar")
  expect tab.is_visible("Talco, 1 Mar – 11 Apr: $35.50")
}

test "deleting a product deletes only the offers that have no other" {
  tab = open_tab("/")
  tab.click("Products")
  tab.click("Protector solar FPS 50")
  tab.click("Delete")
  expect tab.is_visible("That deletes Días de playa too.")
  tab.click("Delete it")
  expect tab.is_visible("7 products")
  tab.click("Calendar")
  expect tab.count(css(".bar")) == 6 and verdict_of(tab) == "2 products sell below cost on 3 days"
}

test "a price that's entered again is kept, though it isn't listed as a change" {
  tab = open_tab("/")
  for step in ["Products", "Pasta dental", "Add a price change"] { tab.click(step) }
  tab.type("Price 2", "42.50")
  tab.type("Start of price 2", "2027-03-20")
  tab.click("Save product")
  expect tab.texts(css("tbody tr:nth-child(6) > *")).last() == ""
  tab.click("Pasta dental")
  expect tab.count(css(".price-entry")) == 2 and tab.value("Start of price 2") == "2027-03-20"
}

test "a SKU can't be taken again in other capitals, but twins that were saved can still be edited" {
  tab = open_plan(Plan { products: [product("PAñAL"), product("PAÑAL"), product("NIÑO")] })
  for step in ["Products", "Add a product"] { tab.click(step) }
  tab.type("Name", "Talco")
  tab.type("SKU code", "niño")
  tab.click("Save product")
  expect tab.is_visible("Another product has the SKU NIÑO.")
  for step in ["Cancel", "PAñAL"] { tab.click(step) }
  tab.type("Name", "Viejo")
  tab.click("Save product")
  expect tab.texts(css("tbody tr:nth-child(1) > *"))[..2] == ["Viejo", "PAñAL"]
}

test "a product's form says when saving it would undo another tab's change" {
  (tab, other) = (open_tab("/"), open_tab("/"))
  for step in ["Products", "Pasta dental"] {
    tab.click(step)
    other.click(step)
  }

  other.type("Our cost, in pesos", "40")
  other.click("Save product")
  expect tab.is_visible("Another tab has changed this product. Saving replaces its change.")
}

test "deleting a product keeps a refusal by name between the offers that stay" {
  a = refusing(offer("A", :percent_off(25), first: 2, last: 9), "B")
  b = offer("B", :percent_off(25), first: 2, last: 9)
  tab = open_plan(Plan { products: [product("Jabón"), product("Talco")], offers: [a, b] })
  for step in ["Products", "Talco", "Delete", "Delete it", "Calendar"] { tab.click(step) }
  expect stored_plan(tab) == Plan { products: [product("Jabón")], offers: [a, b] }
  expect tab.is_visible("Jabón, 2–9 Mar: $75.00") and verdict_of(tab) == "Nothing sells below cost"
}
