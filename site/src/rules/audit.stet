// Goes through a whole plan, and gathers what's wrong with it.
import ./days { Day, Span, joined }
import ./losses { are_to_blame, culprits }
import ./offer { Offer, Region }
import ./plan { Plan }
import ./product { Product }
import ./sweep { Loss, is_safe, plan_losses }
import ./till { chosen_are_offered, is_choice }

part proofs/audit

// The losses that have the same offers to blame. There are none to blame for a list price.
pub data Clash { key id: List<Text>, culprits: List<Offer>, losses: List<Loss> }

// Returns them in the order that they begin.
pub fn clashes(plan: Plan, period: Span) -> List<Clash> {
  // Wherever and whenever a basket loses money, a card has that product, region and day.
  claim every product in plan.products { shows_every_loss(result, plan, product, period) }

  // No card is a false alarm, or blames the wrong offers.
  claim every clash in result { clash.is_true(plan, period) }

  gathered(plan, plan_losses(plan, period))
}

pub spec fn shows_every_loss(found: [Clash], plan: Plan, product: Product, period: Span) -> Bool {
  every region: Region {
    every day in period.first..=period.last {
      is_safe(plan, product, region, day) or found.any(clash => {
        clash.losses.any(it => it.product == product and it.region == region and it.span.has(day))
      })
    }
  }
}

pub spec fn Clash.is_true(self, plan: Plan, period: Span) -> Bool {
  @blames_rightly(plan) and @losses.size > 0 and every loss in @losses {
    plan.products.has(loss.product) and loss.span.is_within(period) and loss.is_real(plan)
  }
}

pub spec fn Clash.blames_rightly(self, plan: Plan) -> Bool {
  not plan.has_distinct_keys()
    or (plan.has_each_once(@culprits) and every loss in @losses {
      are_to_blame(@culprits, loss.product.price_on(loss.span.first).amount, loss.sale)
    })
}

fn gathered(plan: Plan, take losses: List<Loss>) -> List<Clash> {
  proved require every loss in losses { loss.is_real(plan) }
  claim every loss in old losses { result.any(clash => clash.losses.has(loss)) }
  claim every clash in result {
    clash.losses.size > 0 and clash.losses.all(loss => (old losses).has(loss))
  }

  claim every clash in result { clash.blames_rightly(plan) }

  var found = Map<List<Text>, Clash>()
  for i, loss in take losses {
    invariant every done in (old losses)[..i] {
      any _, clash in found { clash.losses.has(done) }
    }

    invariant every _, clash in found {
      clash.losses.size > 0 and clash.losses.all(it => (old losses).has(it))
    }

    invariant every id, clash in found {
      id == clash.culprits.map(offer => offer.id) and clash.blames_rightly(plan)
    }

    offers = blamed(plan, loss)
    id = offers.map(offer => offer.id)
    prove every other, clash in found {
      if plan.has_distinct_keys() and other == id { clash.culprits == offers }
    } by {
      same_ids_same_offers(plan, clash.culprits, offers)
    }

    found.get_or_insert(id, Clash { id, culprits: offers, losses: [] }).losses.push(loss)
  }

  found.values().sorted_by(clash => clash.spans()[0].first)
}

fn blamed(plan: Plan, loss: Loss) -> List<Offer> {
  proved require loss.is_real(plan)
  claim are_to_blame(result, loss.product.price_on(loss.span.first).amount, loss.sale)
  claim if plan.has_distinct_keys() { plan.has_each_once(result) }

  shelf = plan.shelf(loss.product, loss.region, loss.span.first)
  proof choice_has_each_once(plan, loss.sale.offers, shelf.offers)
  culprits(shelf, loss.sale)
}

pub fn Clash.spans(self) -> List<Span> {
  claim every day: Day {
    result.any(span => span.has(day)) == @losses.any(it => it.span.has(day))
  }

  joined(@losses.map(loss => loss.span))
}

// Whether it has a loss from today on.
pub fn Clash.is_ahead(self, today: Day) -> Bool { @losses.any(loss => loss.span.last >= today) }

pub fn Clash.regions(self) -> List<Region> {
  claim every region: Region {
    result.has(region) == @losses.any(loss => loss.region == region)
  }

  Region.all.filter(region => @losses.any(loss => loss.region == region))
}

pub fn Clash.product_names(self) -> List<Text> {
  Map.of(@losses, loss => (loss.product.sku, loss.product.name)).values()
}

// The part of a clash that's where and when an offer runs.
pub fn Clash.within(self, offer: Offer) -> Clash? {
  // The editor never says that an offer is safe while one of its sales is on a card.
  claim every loss in @losses {
    (result?.losses.has(loss) else false) == any day: Day {
      loss.span.has(day) and offer.runs(loss.product.sku, loss.region, day)
    }
  }

  losses = @losses.filter(loss => {
    offer.stretches(loss.product.sku, loss.region).any(it => it.overlap(loss.span) is not none)
  })

  if losses.is_empty() { none } else { Clash { id: @id, culprits: @culprits, losses } }
}

// The sale that loses most on each unit.
pub fn Clash.worst(self) -> Loss {
  var worst = 0
  for i, loss in @losses {
    if loss.sale.earns_less_than(@losses[worst].sale) { worst = i }
  }

  @losses[worst]
}

// The days on which anything is sold below cost.
pub fn losing_spans(found: [Clash]) -> List<Span> { joined(found.flat_map(clash => clash.spans())) }
pub fn losing_days(found: [Clash]) -> Int { losing_spans(found).sum(span => span.size()) }

pub fn losing_products(found: [Clash]) -> Int {
  // The verdict says "Nothing sells below cost" when this is 0.
  claim (result == 0) == found.all(clash => clash.losses.is_empty())

  Set.of(found.flat_map(clash => clash.losses.map(loss => loss.product.sku))).size
}

// No card blames an offer on a product, region and day that it leaves out.
pub proof fn blames_only_running(clash: Clash, plan: Plan, period: Span, loss: Loss, day: Day) {
  require plan.has_distinct_keys() and clash.is_true(plan, period)
  require clash.losses.has(loss) and loss.span.has(day)
  claim every offer in clash.culprits { offer.runs(loss.product.sku, loss.region, day) }

  chosen_are_offered(loss.sale.offers, plan.shelf(loss.product, loss.region, day).offers)
}
