import ./audit { clashes, losing_spans }
import ./fixtures { except, exception, march, names, offer, product, span }
import ./random_plans { marked, places_of, plan_count, random_plan }

const early = offer("early", :percent_off(30), first: 1, last: 10)
const late = offer("late", :percent_off(25), first: 8, last: 20)
const bystander = offer("bystander", :pesos_off(100))
const clashing = Plan { products: [product("Jabón")], offers: [late, bystander, early] }

test "a handover that's slid too far stops at the last day that the trim allows" {
  var remedy = trimming([early, late], march(1)) else panic("they overlap")
  remedy.hand_over_on(march(30))
  expect remedy.applied(clashing).offers == [Offer { ..late, span: span(11, 20) }, bystander, early]
}

test "offers that are kept apart keep their dates and their lanes" {
  remedy = keeping_apart([early, late], march(1)) else panic("there are two")
  expect remedy.applied(clashing).offers
    == [late, bystander, Offer { ..early, never_with: ["late"] }]
}

test "offers that share no day from today on get no remedy" {
  expect trimming([early, late], march(10)) is not none
  expect keeping_apart([early, late], march(10)) is not none
  expect trimming([early, late], march(11)) is none
  expect keeping_apart([early, late], march(11)) is none
}

test "leaving out starts on the longest bar, or the first named, whatever their exceptions" {
  (last, giver) = each((18, "late"), (17, "early"), (16, "early"))
  shorter = except(Offer { ..late, span: span(8, last) }, [exception(11, 20)])
  plan = clashing.with_offers([shorter])
  remedy = leaving_out(clashes(plan, span(1, 31))[0], march(1)) else panic("it's ahead")
  [change] = remedy.changes() else panic("one gives way")
  expect change.after.name == giver
  expect change.after.exceptions == change.before.exceptions + [exception(8, 10, skus: ["Jabón"])]
}

test "a trim counts a bar's days whatever its exceptions, and leaves those where they are" {
  excepting = except(early, [exception(9, 10)])
  remedy = trimming([excepting, late], march(1)) else panic("they overlap")
  expect remedy.mended() == [Offer { ..excepting, span: span(1, 7) }, late]
}

test "a remedy takes its card away, and never makes a safe day lose money" {
  for seed in 0..plan_count {
    plan = random_plan(seed)
    before = marked(plan)
    for clash in clashes(plan, span(1, 8)) {
      for proposed in [
        trimming(clash.culprits, march(1)),
        keeping_apart(clash.culprits, march(1)),
      ] {
        var chosen = copy proposed else continue
        chosen.hand_over_on(march(seed % 8))
        mended = chosen.applied(plan)
        expect not clashes(mended, span(1, 8)).any(it => it.id == clash.id)
        expect marked(mended).all(place => before.has(place))
      }
    }
  }
}

test "leaving out takes the chosen offer off a card's losses from today on, and changes no other price" {
  set_time_limit(120s)
  for seed in 0..plan_count {
    (plan, today) = (random_plan(seed), march(1 + seed % 5))
    for clash in clashes(plan, span(1, 8)) {
      proposed = leaving_out(clash, today)
      expect (proposed is none) == (losing_spans([clash]).all(it => it.last < today))
      var chosen = copy proposed else continue
      giver = seed % clash.culprits.size
      chosen.give_way(giver)
      mended = chosen.applied(plan)
      expect not clashes(mended, span(1, 8)).any(it => it.id == clash.id and it.is_ahead(today))
      for (item, region, day) in places_of(plan) {
        is_given_up = day >= today
          and clash.losses.any(
            it => it.product == item and it.region == region and it.span.has(day)
          )
        (before, after) = (plan.shelf(item, region, day), mended.shelf(item, region, day))
        expect names(after.offers)
          == names(before.offers).filter(it => not is_given_up or it != clash.culprits[giver].name)
        expect is_given_up
          or [1, 2, 3, 4].all(units => after.sell(units).total == before.sell(units).total)
      }
    }
  }
}
