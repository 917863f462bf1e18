import ./audit { clashes }
import ./fixtures { except, exception, march, offer, product, span }

const early = offer("early", :percent_off(30), first: 1, last: 10)
const late = offer("late", :percent_off(25), first: 8, last: 20)
const bystander = offer("bystander", :pesos_off(100))
const clashing = Plan { products: [product("Jabón")], offers: [late, bystander, early] }

test "a handover that's slid too far stops at the last day that the trim allows" {
  var remedy = trimming([early, late], march(1)) else panic("they overlap")
  remedy.hand_over_on(march(30))
  expect remedy.applied(clashing).offers == [Offer { ..late, span: span(11, 20) }, bystander, early]
}

test "offers that are kept apart keep their dates and their lanes" {
  remedy = keeping_apart([early, late], march(1)) else panic("there are two")
  expect remedy.applied(clashing).offers
    == [late, bystander, Offer { ..early, never_with: ["late"] }]
}

test "offers that share no day from today on get no remedy" {
  expect trimming([early, late], march(10)) is not none
  expect keeping_apart([early, late], march(10)) is not none
  expect trimming([early, late], march(11)) is none
  expect keeping_apart([early, late], march(11)) is none
}

test "leaving out starts on the longest bar, or the first named, whatever their exceptions" {
  (last, giver) = each((18, "late"), (17, "early"), (16, "early"))
  shorter = except(Offer { ..late, span: span(8, last) }, [exception(11, 20)])
  plan = clashing.with_offers([shorter])
  remedy = leaving_out(clashes(plan, span(1, 31))[0], march(1)) else panic("it's ahead")
  [change] = remedy.changes() else panic("one gives way")
  expect change.after.name == giver
  expect change.after.exceptions == change.before.exceptions + [exception(8, 10, skus: ["Jabón"])]
}

test "a trim counts a bar's days whatever its exceptions, and leaves those where they are" {
  excepting = except(early, [exception(9, 10)])
  remedy = trimming([excepting, late], march(1)) else panic("they overlap")
  expect remedy.mended() == [Offer { ..excepting, span: span(1, 7) }, late]
}
