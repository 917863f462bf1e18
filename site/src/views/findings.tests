import test_tabs { css, open_tab }
import ../rules/fixtures { except, exception, jabon_and_talco, offer, on_both, product, with_antes }
import ../rules/plan { Plan }
import ./helpers { open_plan }

with test_tabs

test "each clash names its days, offers, products and regions, and shows its worst sale" {
  tab = open_tab("/")
  expect tab.texts(css(".verdict")) == ["3 products sell below cost on 7 days"]
  expect tab.texts(css(".clash h3")) == ["Offers stack, 15–17 Mar", "Offers stack, 29 Mar – 1 Apr"]
  expect tab.texts(css(".clash .culprit")) == [
    "Quincena del bebé by Diego",
    "Maratón de pañales by Lucía",
    "Días de playa by Marisol",
    "Cupón de la app by Andrés",
  ]
  expect tab.texts(css(".clash .reach")) == [
    "Pañales etapa 3 and Toallitas húmedas · Occidente and Centro",
    "Protector solar FPS 50 · Noroeste and Sureste",
  ]
  amounts = tab.texts(css(".clash dd"))
  expect amounts[..6] == ["$867.00", "−$173.40", "−$231.20", "$462.40", "$534.00", "−$71.60"]
  expect amounts[6..] == ["$249.00", "−$62.25", "−$30.00", "$156.75", "$162.00", "−$5.25"]
}

test "an offer that advertises a new price as regular is named, with the reason" {
  tab = open_tab("/")
  expect tab.texts(css(".early p")) == [
    "Adiós caspa by Lucía",
    "Shampoo anticaspa: $109.00 stands for only 8 of 14 days, as it starts on 19 Mar. All regions.",
  ]
}

test "an earlier offer is named if that's what stopped the price from standing" {
  second = Offer { ..offer("B", :percent_off(5), first: 15, last: 20), shows_regular_price: true }
  first = Offer { ..offer("A", :percent_off(5)), regions: [:centro] }
  tab = open_plan(Plan { products: [product("Jabón")], offers: [first, second] })
  expect tab.texts(css(".early .reach"))
    == ["Jabón: $100.00 stands for only 4 of 14 days, as A ends on 10 Mar. Centro."]
}

test "a list price under cost blames no offer" {
  tab = open_plan(Plan { products: [product("Jabón", changes: [(5, 5000)])] })
  expect tab.texts(css(".verdict")) == ["1 product sells below cost, with no end"]
  expect tab.texts(css(".clash h3")) == ["List price under cost, from 5 Mar on"]
}

test "a loss far ahead is listed, and one that's past only while it's in view" {
  offers = [
    offer("Old", :percent_off(50), first: -3, last: -2),
    offer("Far", :percent_off(50), first: 215, last: 215),
  ]
  tab = open_plan(Plan { products: [product("Jabón")], offers })
  expect tab.texts(css(".clash h3")) == ["Too deep by itself, 1 Oct"]
  tab.click("A week earlier")
  expect tab.texts(css(".verdict")) == ["1 product sells below cost on 3 days"]
}

test "an offer that's named can be opened from its card" {
  tab = open_tab("/")
  tab.click(css(".early button"))
  expect tab.value("Name") == "Adiós caspa"
}

test "a price that starts in another year isn't taken for this year's" {
  jabon = product("Jabón", changes: [(370, 5000)])
  sale = with_antes(offer("A", :percent_off(5), first: 372, last: 375))
  tab = open_plan(Plan { products: [jabon], offers: [sale] })
  expect tab.texts(css(".clash h3")) == ["List price under cost, from 4 Mar 2028 on"]
  expect tab.texts(css(".early .reach"))
    == ["Jabón: $50.00 stands for only 2 of 14 days, as it starts on 4 Mar 2028. All regions."]
  tab.click("Products")
  expect tab.texts(css("tbody tr > *")).last() == "$50.00 from 4 Mar 2028"
}

test "an offer's own exception is named if that's where the count began" {
  mes = with_antes(on_both("Mes", 25, 2, 31))
  tab = open_plan(jabon_and_talco([
    except(mes, [exception(10, 11, skus: ["Jabón"], regions: [:centro])]),
  ]))
  expect tab.texts(css(".early .reach"))
    == ["Jabón: $100.00 stands for only 2 of 14 days, as Mes is left out after 9 Mar. Centro."]
}

test "a card gives three reasons, and counts the rest" {
  rising = [1, 2, 3, 4, 5].map(day => product("P{day}", changes: [(day, 11_000)]))
  a = with_antes(Offer { ..on_both("A", 10, 10, 12), skus: rising.map(it => it.sku) })
  tab = open_plan(Plan { products: rising, offers: [a] })
  expect tab.texts(css(".early .reach")) == [
    "P1: $110.00 stands for only 9 of 14 days, as it starts on 1 Mar. All regions.",
    "P2: $110.00 stands for only 8 of 14 days, as it starts on 2 Mar. All regions.",
    "P3: $110.00 stands for only 7 of 14 days, as it starts on 3 Mar. All regions.",
    "And 2 more.",
  ]
}

test "an earlier offer's exceptions count for just their own products and regions" {
  left_out = [
    exception(2, 9, skus: ["Talco"]),
    exception(7, 9, skus: ["Jabón"], regions: [:centro]),
  ]
  (a, b) = (except(on_both("A", 10, 2, 9), left_out), with_antes(on_both("B", 20, 20, 25)))
  tab = open_plan(jabon_and_talco([a, b]))
  expect tab.texts(css(".early p")) == [
    "B by Ana",
    "Jabón: $100.00 stands for only 10 of 14 days, as A ends on 9 Mar. Noroeste, Noreste, Occidente and Sureste.",
    "Jabón: $100.00 stands for only 13 of 14 days, as A is left out after 6 Mar. Centro.",
  ]
}
