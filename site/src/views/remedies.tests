import test_tabs { css, open_tab, wait }
import ../rules/fixtures { offer, product, span, with_antes }
import ../rules/plan { Plan }
import ./helpers { open_plan, stored_plan, tag_of, verdict_of }

with test_tabs

test "a trim is previewed on the bars and the prices, and isn't saved" {
  tab = open_tab("/")
  tab.click("Preview 3-day trim")
  expect tab.texts(css(".change"))
    == ["Maratón de pañales 3–17 Mar → 3–14 Mar", "Quincena del bebé stays 15–26 Mar"]
  expect tab.texts(css(".outcome dd"))
    == ["3 products sell below cost on 7 days", "1 product sells below cost on 4 days"]
  expect tab.is_visible("Maratón de pañales, 3×2, 3–14 Mar") and tab.count(css(".trimmed")) == 1
  expect tab.texts(css(".cell.losing")) == ["$156.75"]
  expect tab.count(css(".caution")) == 0
  tab.click("Cancel")
  expect tab.is_visible("Maratón de pañales, 3×2, 3–17 Mar") and tab.stored(:local, "plan") is none
}

test "the days can be shared, and the trim applied, undone, redone and kept" {
  tab = open_tab("/")
  tab.click("Preview 3-day trim")
  tab.type("Share the days between them", "1")
  tab.click("Apply")
  expect verdict_of(tab) == "1 product sells below cost on 4 days"
  tab.click("Undo")
  expect verdict_of(tab) == "3 products sell below cost on 7 days" and tab.is_disabled("Undo")
  tab.click("Redo")
  tab.reload()
  expect tab.is_visible("Maratón de pañales, 3×2, 3–15 Mar")
  expect tab.is_visible("Quincena del bebé, 20% off, 16–26 Mar")
}

test "offers that no trim can part can still be stopped from combining" {
  offers = [offer("A", :percent_off(30), last: 1), offer("B", :percent_off(25), last: 1)]
  tab = open_plan(Plan { products: [product("Jabón")], offers })
  expect tab.texts(css(".clash .row button")) == ["Stop combining…", "Leave out these sales…"]
  tab.click("Stop combining…")
  tab.click("Apply")
  expect verdict_of(tab) == "Nothing sells below cost"
  expect tab.texts(css(".cell")) == ["$70.00", "$100.00"]
}

test "a trim leaves an overlap that has passed" {
  offers = [
    offer("A", :percent_off(30), first: -9, last: 2),
    offer("B", :percent_off(25), first: 0),
  ]
  tab = open_plan(Plan { products: [product("Jabón")], offers })
  for step in ["Preview 2-day trim", "Apply"] { tab.click(step) }
  expect stored_plan(tab).offers.map(it => it.span) == [span(-9, 0), span(0, 10)]
}

test "a trim that was previewed yesterday isn't applied" {
  offers = [offer("A", :percent_off(30), first: -9, last: 2), offer("B", :percent_off(25))]
  tab = open_plan(Plan { products: [product("Jabón")], offers })
  tab.click("Preview 2-day trim")
  wait(24h)
  tab.click("Apply")
  expect stored_plan(tab).offers == offers
  expect tab.is_visible("The date has changed, so preview the trim again.")
  for step in ["Preview 1-day trim", "Apply"] { tab.click(step) }
  expect stored_plan(tab).offers.map(it => it.span) == [span(-9, 1), span(1, 10)]
}

test "a trim leaves the start of a running offer alone, wherever the slider is" {
  mes = with_antes(offer("Mes", :percent_off(25), first: -8, last: 31))
  flash = offer("Flash", :percent_off(25), first: 5, last: 6)
  jabon = product("Jabón", changes: [(-200, 9000), (-10, 10_000)])
  tab = open_plan(Plan { products: [jabon], offers: [mes, flash] })
  expect tab.is_visible("Jabón, 5–6 Mar: $56.25, below cost")
  expect tab.texts(css(".clash .row button"))
    == ["Preview 27-day trim", "Stop combining…", "Leave out these sales…"]
  tab.click("Preview 27-day trim")
  slid = each(0, 1)
  tab.type("Share the days between them", "{slid}")
  tab.click("Apply")
  expect stored_plan(tab).offers.map(it => it.span) == [span(-8, 4 + slid), span(5 + slid, 6)]
  expect tag_of(tab, "Jabón, 1–{4 + slid} Mar: $75.00") == "Oferta $75.00"
}

test "of two running offers one ends yesterday, and their past loss gets no remedy" {
  offers = [
    offer("A", :percent_off(25), first: -20, last: 3),
    offer("B", :percent_off(25), first: -5, last: 20),
  ]
  tab = open_plan(Plan { products: [product("Jabón")], offers })
  expect tab.texts(css(".clash .row button"))
    == ["Preview 3-day trim", "Stop combining…", "Leave out these sales…"]
  tab.click("Preview 3-day trim")
  expect tab.texts(css(".change")) == ["A 8 Feb – 3 Mar → 8–28 Feb", "B stays 23 Feb – 20 Mar"]
  expect tab.count(css("input[type=range]")) == 0
  tab.click("Apply")
  for _ in 0..4 { tab.click("A week earlier") }
  expect tab.texts(css(".clash h3")) == ["Offers stack, 23–28 Feb"]
  expect tab.count(css(".clash .row")) == 0
}

test "a trim goes to its days, and warns if it would cost another offer its regular price" {
  offers = [
    Offer { ..offer("A", :percent_off(30), first: 101, last: 110), skus: ["Jabón", "Talco"] },
    offer("B", :percent_off(25), first: 109, last: 120),
    Offer {
      ..offer("C", :percent_off(5), first: 111, last: 115),
      skus: ["Talco"],
      shows_regular_price: true,
    },
  ]
  tab = open_plan(Plan { products: [product("Jabón"), product("Talco")], offers })
  tab.click("Preview 2-day trim")
  expect tab.count(css(".trimmed")) == 1
  expect tab.texts(css(".caution")) == ["It would then be too soon for C to say “Antes”."]
}

test "a trim warns of a lost regular price even if that offer has another warning already" {
  offers = [
    Offer { ..offer("A", :percent_off(30)), skus: ["Jabón", "Talco"] },
    offer("B", :percent_off(25), first: 9, last: 20),
    with_antes(Offer { ..offer("C", :percent_off(5), first: 11, last: 20), skus: ["Talco"] }),
  ]
  talco = product("Talco", changes: [(20, 11_000)])
  tab = open_plan(Plan { products: [product("Jabón"), talco], offers })
  tab.click("Preview 2-day trim")
  expect tab.texts(css(".caution")) == ["It would then be too soon for C to say “Antes”."]
  tab.type("Share the days between them", "2")
  expect tab.count(css(".caution")) == 0
}

test "another tab's change ends a preview here, and can't be undone from here" {
  (tab, other) = (open_tab("/"), open_tab("/"))
  tab.click("Preview 3-day trim")
  tab.click("Apply")
  tab.click("Preview 4-day trim")
  other.click("Stop combining…")
  other.click("Apply")
  expect verdict_of(tab) == "Nothing sells below cost" and tab.is_disabled("Undo")
  expect tab.is_visible("Cupón de la app, $30 off, 22 Mar – 1 Apr")
}
