import test_tabs { BrowserTab, css, open_tab }

with test_tabs

fn lane(tab: BrowserTab, number: Int) -> List<Text> {
  tab.texts(css("#price-lanes > :nth-child({number}) .cell"))
}

test "each product's lane has its lowest price in each piece" {
  tab = open_tab("/")
  expect lane(tab, 1)
    == ["$289.00", "3 for $578.00", "3 for $462.40", "$231.20", "$201.20", "$259.00", "$289.00"]
  expect lane(tab, 5) == ["$98.00", "$83.30", "$98.00", "$109.00", "$79.00", "$109.00"]
  expect lane(tab, 6) == ["$42.50", "2 for $69.00", "2 for $69.00", "$36.12", "$42.50"]
}

test "sales below cost are marked, in the regions that have them" {
  tab = open_tab("/")
  expect tab.texts(css(".cell.losing")) == ["3 for $462.40", "3 for $87.84", "$156.75"]
  expect tab.count(css(".cuts .losing")) == 2
  tab.type("Region", "Sureste")
  expect tab.texts(css(".cell.losing")) == ["$156.75"]
  expect tab.count(css(".cuts .losing")) == 1
  tab.type("Region", "Noreste")
  expect tab.count(css(".board .losing")) == 0 and tab.count(css(".bar")) == 5
}
