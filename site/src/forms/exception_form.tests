import ../rules/fixtures { product }

test "a form gives back the exception that it was opened with" (exception: Exception) {
  form = ExceptionForm.of(1, exception)
  expect form.read("it", form.skus.map(sku => product(sku))) == exception
}

test "a product that another tab has deleted is dropped, and can't be the only one" {
  form = ExceptionForm {
    id: 1,
    first: date_of(last_day),
    is_endless: true,
    skus: ["Jabón", "Talco"],
  }

  expect form.read("it", [product("Talco")]).skus == :only(["Talco"])
  expect form.read("it", []) fails Mistake { message: "Choose at least one product for it." }
}
