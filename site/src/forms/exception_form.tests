test "a form gives back the exception that it was opened with" (exception: Exception) {
  form = ExceptionForm.of(1, exception)
  expect form.read("it", Set.of(form.skus)) == exception
}

test "a product that another tab has deleted is dropped, and can't be the only one" {
  form = ExceptionForm {
    id: 1,
    first: date_of(last_day),
    is_endless: true,
    skus: ["Jabón", "Talco"],
  }

  expect form.read("it", Set.of(["Talco"])).skus == :only(["Talco"])
  expect form.read("it", Set()) fails Mistake { message: "Choose at least one product for it." }
}
