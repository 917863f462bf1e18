import test_tabs { css, open_blank_tab, open_tab }

test "the page survives being used at random" with test_tabs {
  set_time_limit(120s)
  open_tab("/").run_random_steps(60)
}

test "on a phone, the verdict comes first and every screen fits" with test_tabs {
  tab = open_blank_tab()
  tab.resize(360, 740)
  tab.visit("/")
  expect tab.bounding_box(css(".verdict")).y < tab.bounding_box(css(".board")).y
  for screen in ["Products", "Rules", "Calendar"] {
    tab.click(screen)
    expect not tab.overflows_horizontally(css("html"))
  }
}
