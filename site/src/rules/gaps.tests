import random
import ./fixtures { except, march, offer, random_exceptions, runs_in_model, span }

test "a day is marked if some of the offer is left out, and as whole if all of it is" {
  for seed in 0..500 {
    var rng = random.new(seed)
    plain = Offer {
      ..offer("A", :percent_off(5), first: 2, last: 6),
      skus: ["Jabón", "Talco"],
      regions: [:centro, :sureste],
    }

    planned = except(plain, random_exceptions(edit rng, ["Jabón", "Talco", "oil"], 0, 7))
    found = gaps(planned, span(1, 31))
    expect has_gaps(planned) == not found.is_empty()
    for day in march(1)..=march(9) {
      running =
        plain.skus.sum(sku => plain.regions.count(it => runs_in_model(planned, sku, it, day)))
      expected: List<Bool> = if plain.span.has(day) and running < 4 { [running == 0] } else { [] }
      expect found.filter(gap => gap.span.has(day)).map(gap => gap.is_whole) == expected
    }
  }
}
