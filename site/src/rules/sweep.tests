import ./fixtures { span }
import ./random_plans { marked, plan_count, random_plan }

test "another version of an offer is said to add a loss just if a new place is marked anywhere" {
  set_time_limit(120s)
  var added = 0
  for seed in 0..plan_count {
    (plan, version) = (random_plan(seed), random_plan(plan_count + seed).offers[seed % 5])
    known = marked(plan)
    is_worse = marked(plan.with_offers([version])).any(place => not known.has(place))
    expect adds_loss(plan, version, span(1, 8)) == is_worse
    if is_worse { added += 1 }
  }

  expect 40 < added < 360
}
