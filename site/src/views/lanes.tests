import test_tabs { BrowserTab, css, open_blank_tab, open_tab, role, wait }
import ../rules/fixtures { except, exception, jabon_and_talco, on_both }
import ../rules/offer as offers { Offer }
import ./helpers { open_plan, verdict_of }

with test_tabs

const quincena = "#lane-sample-2 .track"

// Points at a place on a lane, where 15.5 is the middle of 15 March.
fn point(tab: BrowserTab, lane: Str, day: F64) {
  box = tab.bounding_box(css(lane))
  tab.point_at(css(lane), (day - 1.0) * box.width / 42.0, box.height / 2.0)
}

fn hold(tab: BrowserTab, lane: Str, from: F64, to: F64) {
  point(tab, lane, from)
  tab.pointer_down()
  point(tab, lane, to)
}

test "prices follow a bar while it's dragged, and the drag is one step to undo" {
  tab = open_tab("/")
  hold(tab, quincena, 20.5, 21.5)
  expect verdict_of(tab) == "3 products sell below cost on 6 days"
  point(tab, quincena, 23.5)
  tab.pointer_up()
  expect tab.is_visible("Quincena del bebé, 20% off, 18–29 Mar") and tab.count(role(:dialog)) == 0
  expect verdict_of(tab) == "1 product sells below cost on 4 days"
  tab.click("Undo")
  expect tab.is_visible("Quincena del bebé, 20% off, 15–26 Mar") and tab.is_disabled("Undo")
}

test "each end of a bar can be dragged, but not past the other" {
  tab = open_tab("/")
  hold(tab, quincena, 15.1, 17.5)
  tab.pointer_up()
  expect tab.is_visible("Quincena del bebé, 20% off, 17–26 Mar")
  hold(tab, quincena, 26.9, 4.5)
  tab.pointer_up()
  expect tab.is_visible("Quincena del bebé, 20% off, 17 Mar")
}

test "Escape puts a dragged bar back" {
  tab = open_tab("/")
  hold(tab, quincena, 20.5, 25.5)
  tab.press("escape")
  tab.pointer_up()
  expect tab.is_visible("Quincena del bebé, 20% off, 15–26 Mar") and tab.is_disabled("Undo")
}

test "drawing on the blank lane, even backward, starts an offer on those days" {
  tab = open_tab("/")
  hold(tab, "#blank", 12.5, 9.5)
  expect tab.texts(css(".sketch")) == ["9–12 Mar"]
  tab.pointer_up()
  expect (tab.value("First day"), tab.value("Last day")) == ("2027-03-09", "2027-03-12")
  tab.click("Cancel")
  expect tab.count(css(".bar")) == 7 and tab.count(css(".sketch")) == 0
}

test "the arrows move a bar, and with Shift they move its end" {
  tab = open_tab("/")
  tab.press_in(css("{quincena} button"), "right")
  tab.press("shift+left")
  tab.press("shift+left")
  expect tab.is_visible("Quincena del bebé, 20% off, 16–25 Mar")
}

test "the offers at fault are flagged" {
  tab = open_tab("/")
  expect tab.texts(css("strong:has(.blamed)"))
    == ["Maratón de pañales", "Quincena del bebé", "Cupón de la app", "Días de playa"]
  expect tab.texts(css("strong:has(.too-soon)")) == ["Adiós caspa"]
}

test "a finger lifts a bar by resting on it, and a touch that's interrupted changes nothing" {
  tab = open_blank_tab()
  tab.add_touch_screen()
  tab.visit("/")
  day = tab.bounding_box(css(quincena)).width / 42.0
  tab.finger_down(css(quincena), 19.5 * day, 18.0)
  wait(1s)
  tab.finger_move(css(quincena), 22.5 * day, 18.0)
  expect tab.is_visible("Quincena del bebé, 20% off, 18–29 Mar")
  tab.cancel_touch()
  expect tab.is_visible("Quincena del bebé, 20% off, 15–26 Mar") and tab.is_disabled("Undo")
}

test "a bar marks the days that are left out, and they stay put while it's dragged by one" {
  exceptions = [
    exception(10, 12, skus: ["Talco"]),
    exception(12, 13, skus: ["Jabón"]),
    exception(40, 50),
  ]
  tab = open_plan(jabon_and_talco([except(on_both("Mes", 25, 2, 31), exceptions)]))
  marks = [
    "Part of Mes is left out, 10–11 Mar",
    "All of Mes is left out, 12 Mar",
    "Part of Mes is left out, 13 Mar",
  ]
  expect tab.count(css(".bar .gap")) == 3 and marks.all(mark => tab.count(role(:img, mark)) == 1)
  hold(tab, "#lane-Mes .track", 12.5, 15.5)
  expect tab.is_visible("Mes, 25% off, 5 Mar – 3 Apr")
  (mark, piece) =
    (tab.bounding_box(css(".bar .whole")), tab.bounding_box(css(".piece:nth-child(4)")))
  expect (mark.x - piece.x).abs() < 1.0 and (mark.width - piece.width).abs() < 1.0
}

fn reach(tab: BrowserTab) -> List<Text> { tab.texts(css(".offer-lane small")) }

test "a lane says “with exceptions” only if one really leaves something out" {
  marzo = Offer { ..on_both("Marzo", 20, 2, 9), skus: ["Jabón"] }
  tab = open_plan(jabon_and_talco([
    except(marzo, [exception(5, 9, regions: [:centro])]),
    except(Offer { ..marzo, id: "other days" }, [exception(20, 21, regions: [:centro])]),
    except(Offer { ..marzo, id: "other product" }, [exception(5, 9, skus: ["Talco"])]),
    except(Offer { ..marzo, id: "other region", regions: [:sureste] }, [
      exception(5, 9, regions: [:centro]),
    ]),
  ]))
  expected: List<Text> = [
    "Ana · All regions, with exceptions",
    "Ana · All regions",
    "Ana · All regions",
    "Ana · Sureste",
  ]
  expect reach(tab) == expected
  tab.type("Region", "Sureste")
  expect reach(tab) == expected
}

test "a lane's words follow its bar onto an exception, even one that's out of view" {
  tab = open_plan(jabon_and_talco([except(on_both("Largo", 20, 2, 59), [exception(60, 61)])]))
  expect reach(tab) == ["Ana · All regions"]
  tab.press_in(css("#lane-Largo button"), "right")
  expect reach(tab) == ["Ana · All regions, with exceptions"] and tab.count(css(".bar .gap")) == 0
}

test "“with exceptions” isn't cut off after a long list of regions" {
  crowded = Offer {
    ..on_both("Quincena del bebé y de la higiene", 20, 2, 9),
    owner: "María Fernanda",
    regions: [:noroeste, :noreste, :occidente, :sureste],
  }

  tab = open_plan(jabon_and_talco([except(crowded, [exception(5, 9, skus: ["Talco"])])]))
  tab.resize(each(1280, 360), 740)
  expect reach(tab)
    == ["María Fernanda · Noroeste, Noreste, Occidente and Sureste, with exceptions"]
  (words, lane) = (tab.bounding_box(css(".offer-lane small")), tab.bounding_box(css(".offer-lane")))
  expect words.y + words.height <= lane.y + lane.height
  expect not tab.overflows_horizontally(css(".offer-lane small"))
}
