import ../rules/fixtures { product }

const header = "sku,name,category,cost,price,since"

test "a price that comes back is kept, whichever row is first" {
  (cut, back) = ("SOAP,SOAP,toiletries,60,80,2027-03-05", "soap,SOAP,toiletries,60,100,2027-03-20")
  rows = each("{cut}\n{back}", "{back}\n{cut}")
  expect with_catalog(Plan { products: [product("SOAP")] }, "{header}\n{rows}").products
    == [product("SOAP", changes: [(5, 8000), (20, 10_000)])]
}

test "a row replaces the price that starts on its day, and no other" {
  known = product("SOAP", changes: [(5, 8000), (20, 12_000)])
  rows = "SOAP,SOAP,toiletries,60,120,2027-03-05\nSOAP,SOAP,toiletries,60,90,2027-03-10"
  expect with_catalog(Plan { products: [known] }, "{header}\n{rows}").products
    == [product("SOAP", changes: [(5, 12_000), (10, 9000), (20, 12_000)])]
}

test "a price that comes back is kept, even if its file comes before the cut's" {
  (cut, back) = ("SOAP,SOAP,toiletries,60,80,2027-03-05", "SOAP,SOAP,toiletries,60,100,2027-03-20")
  plan = with_catalog(Plan { products: [product("SOAP")] }, "{header}\n{back}")
  expect with_catalog(plan, "{header}\n{cut}").products
    == [product("SOAP", changes: [(5, 8000), (20, 10_000)])]
}
