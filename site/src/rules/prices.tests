import ./price_model { model_baskets }
import ./random_plans { places_of, plan_count, random_plan }

test "each basket's total is the model's cheapest, and none beats the price in its lane" {
  set_time_limit(120s)
  for seed in 0..plan_count {
    plan = random_plan(seed)
    for (item, region, day) in places_of(plan) {
      lowest = lowest_price(plan, item, [region], day).sale
      lowest_anywhere = lowest_price(plan, item, Region.all, day).sale
      for basket in model_baskets(plan, item, region, day) {
        (quantity, total) = (basket.quantity, basket.total)
        expect plan.shelf(item, region, day).sell(quantity).total == total
        expect lowest.total * quantity <= total * lowest.quantity
        expect lowest_anywhere.total * quantity <= total * lowest_anywhere.quantity
      }
    }
  }
}
