import ./fixtures { march, offer, product, span }

const early = offer("early", :percent_off(30), first: 1, last: 10)
const late = offer("late", :percent_off(25), first: 8, last: 20)
const bystander = offer("bystander", :pesos_off(100))
const clashing = Plan { products: [product("soap")], offers: [late, bystander, early] }

test "a handover that's slid too far stops at the last day that the trim allows" {
  var remedy = trimming([early, late], march(1)) else panic("they overlap")
  remedy.hand_over_on(march(30))
  expect remedy.applied(clashing).offers == [Offer { ..late, span: span(11, 20) }, bystander, early]
}

test "offers that are kept apart keep their dates and their lanes" {
  remedy = keeping_apart([early, late], march(1)) else panic("there are two")
  expect remedy.applied(clashing).offers
    == [late, bystander, Offer { ..early, never_with: ["late"] }]
}

test "offers that share no day from today on get no remedy" {
  expect trimming([early, late], march(10)) is not none
  expect keeping_apart([early, late], march(10)) is not none
  expect trimming([early, late], march(11)) is none
  expect keeping_apart([early, late], march(11)) is none
}
