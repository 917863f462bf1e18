import test_tabs { css, open_tab }

with test_tabs

test "the first visit shows six weeks of a sample plan" {
  tab = open_tab("/")
  expect tab.texts(css("#period")) == ["1 Mar – 11 Apr 2027"]
  expect tab.texts(css(".bar b"))
    == ["3×2", "20% off", "2 for $69", "15% off", "$30 off", "25% off", "Now $79"]
  expect tab.texts(css(".offer-lane small"))[1] == "Diego · Occidente and Centro"
}

test "a bar runs from the start of its first day to the end of its last" {
  tab = open_tab("/")
  (bar, dates) = (tab.bounding_boxes(css(".bar"))[0], tab.bounding_boxes(css(".date")))
  expect (bar.x - dates[2].x).abs() < 1.0
  expect (bar.x + bar.width - dates[17].x).abs() < 1.0
}

test "moving and zooming show just the offers of those weeks" {
  tab = open_tab("/")
  tab.type("Weeks shown", "2 weeks")
  tab.click("A week earlier")
  expect tab.texts(css("#period")) == ["22 Feb – 7 Mar 2027"]
  expect tab.texts(css(".bar b")) == ["3×2", "2 for $69"]
  tab.click("Today")
  expect tab.texts(css("#period")) == ["1–14 Mar 2027"]
}
