import test_tabs { css, open_blank_tab, open_tab, wait }
import ./views/helpers { verdict_of }

test "the README's example runs as shown, on any day of the week and over a new year"
    with test_tabs {
  set_time_limit(120s)
  wait(24h * each(0, 1, 2, 3, 4, 5, 6, 290))
  tab = open_tab("/")
  (before, after) = ("3 products sell below cost on 7 days", "1 product sells below cost on 4 days")
  expect verdict_of(tab) == before and tab.texts(css(".clash h3"))[0].starts_with("Offers stack")
  expect tab.texts(css(".clash p"))[..3] == [
    "Quincena del bebé by Diego",
    "Maratón de pañales by Lucía",
    "Pañales etapa 3 and Toallitas húmedas · Occidente and Centro",
  ]
  expect tab.texts(css(".clash :is(dt, dd)"))[..12].chunks(2).map(it => it.join(" ")) == [
    "3 × Pañales etapa 3 $867.00",
    "20% off, Quincena del bebé −$173.40",
    "3×2, Maratón de pañales −$231.20",
    "Shopper pays $462.40",
    "Our cost $534.00",
    "Loss −$71.60",
  ]

  tab.click("Preview 3-day trim")
  expect tab.is_visible("The smallest trim is 3 days") and tab.is_visible("Not saved yet")
  [trimmed, kept] = tab.texts(css(".change")) else panic("it names two offers")
  expect trimmed.starts_with("Maratón de pañales") and trimmed.contains("→")
  expect kept.starts_with("Quincena del bebé stays")
  expect tab.texts(css(".outcome > *")) == ["Now", before, "After", after]

  tab.click("Apply")
  expect tab.is_visible("Changed Maratón de pañales.") and verdict_of(tab) == after
  expect tab.texts(css(".clash .reach")) == ["Protector solar FPS 50 · Noroeste and Sureste"]
  tab.click("Undo")
  expect verdict_of(tab) == before
}

test "the page survives being used at random" with test_tabs {
  set_time_limit(120s)
  open_tab("/").run_random_steps(60)
}

test "on a phone, the verdict comes first and every screen fits" with test_tabs {
  tab = open_blank_tab()
  tab.resize(360, 740)
  tab.visit("/")
  expect tab.bounding_box(css(".verdict")).y < tab.bounding_box(css(".board")).y
  for screen in ["Products", "Rules", "Calendar"] {
    tab.click(screen)
    expect not tab.overflows_horizontally(css("html"))
  }
}
