import test_tabs { css, open_tab }
import ./helpers { table_row }

with test_tabs

test "the pieces change with the offers of the region that's chosen" {
  tab = open_tab("/")
  expect tab.texts(css(".piece")).join(" ") == "2d 5d 4d 3d 3d 1d 3d 5d 2d 4d 4d 4d 2d"
  tab.type("Region", "Noreste")
  expect tab.texts(css(".piece")).join(" ") == "2d 5d 4d 3d 3d 1d 3d 5d 6d 4d 6d"
}

test "the table opens on the first loss, with a row for each group of regions and each multibuy" {
  tab = open_tab("/")
  expect tab.is_visible("Every price, 15–17 Mar")
  expect table_row(tab, 1)
    == "Pañales etapa 3 | Noroeste, Noreste and Sureste | List price | 1 | $289.00 | $178.00 | $111.00"
  expect table_row(tab, 2)
    == "Pañales etapa 3 | Occidente and Centro | Quincena del bebé | 1 | $231.20 | $178.00 | $53.20"
  expect table_row(tab, 3)
    .ends_with("Sureste | Maratón de pañales | 3 | $578.00 | $534.00 | $44.00")
  expect table_row(tab, 4).ends_with("bebé + Maratón de pañales | 3 | $462.40 | $534.00 | −$71.60")
  expect tab.texts(css("tbody .loss")) == ["−$71.60", "−$5.76"]
  expect tab.count(css("tbody tr")) == 18
}

test "in another piece, offers that can't combine each win at their own quantity" {
  tab = open_tab("/")
  tab.click("Prices for 8–11 Mar")
  expect table_row(tab, 9)
    == "Pasta dental | All regions | Semana de higiene | 1 | $36.12 | $24.80 | $11.32"
  expect table_row(tab, 10)
    == "Pasta dental | All regions | Sonrisa sana | 2 | $69.00 | $49.60 | $19.40"
}
