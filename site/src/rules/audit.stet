// Goes through a whole plan, and gathers what's wrong with it.
import ./days { Day, Span, joined }
import ./losses { culprits }
import ./offer { Offer, Region }
import ./pieces { pieces }
import ./plan { Plan }
import ./product { Product }
import ./regular { Standing, regular_price, standing }
import ./sweep { Loss, product_losses }

// The losses that have the same offers to blame. There are none to blame for a list price.
pub data Clash { key id: Text, culprits: List<Offer>, losses: List<Loss> }

// Returns them in the order that they begin.
pub fn clashes(plan: Plan, period: Span) -> List<Clash> {
  var found = Map<Text, Clash>()
  for product in plan.products {
    for loss in product_losses(plan, product, period) {
      blame(
        edit found,
        culprits(plan.shelf(product, loss.region, loss.span.first), loss.sale),
        loss,
      )
    }
  }

  found.values().sorted_by(clash => clash.spans()[0].first)
}

fn blame(edit found: Map<Text, Clash>, offers: [Offer], take loss: Loss) {
  id = offers.map(offer => offer.id).join("+")
  found.get_or_insert(id, Clash { id, culprits: offers, losses: [] }).losses.push(loss)
}

pub fn Clash.spans(self) -> List<Span> { joined(@losses.map(loss => loss.span)) }

pub fn Clash.regions(self) -> List<Region> {
  Region.all.filter(region => @losses.any(loss => loss.region == region))
}

pub fn Clash.product_names(self) -> List<Text> {
  Map.of(@losses, loss => (loss.product.sku, loss.product.name)).values()
}

// The part of a clash that's on an offer's products and in its regions.
pub fn Clash.within(self, offer: Offer) -> Clash? {
  losses = @losses.filter(loss => offer.covers(loss.product.sku, loss.region))
  if losses.is_empty() { none } else { Clash { id: @id, culprits: @culprits, losses } }
}

// The sale that loses most on each unit.
pub fn Clash.worst(self) -> Loss {
  var worst = 0
  for i, loss in @losses {
    if loss.sale.earns_less_than(@losses[worst].sale) { worst = i }
  }

  @losses[worst]
}

// The days on which anything is sold below cost.
pub fn losing_spans(found: [Clash]) -> List<Span> { joined(found.flat_map(clash => clash.spans())) }
pub fn losing_days(found: [Clash]) -> Int { losing_spans(found).sum(span => span.size()) }

pub fn losing_products(found: [Clash]) -> Int {
  Set.of(found.flat_map(clash => clash.losses.map(loss => loss.product.sku))).size
}

// A shelf tag that can't have the "Antes" that its offer asks for, from `day` on.
pub data EarlyTag { product: Product, region: Region, day: Day, standing: Standing }
pub data EarlyOffer { offer: Offer, tags: List<EarlyTag> }

pub fn early_offers(plan: Plan, period: Span) -> List<EarlyOffer> {
  asking = plan.offers.filter(offer => offer.shows_regular_price)
  found = asking.map(offer => EarlyOffer { offer, tags: early_tags(plan, offer, period) })
  found.filter(it => not it.tags.is_empty()).sorted_by(it => it.offer.span.first)
}

fn early_tags(plan: Plan, offer: Offer, period: Span) -> List<EarlyTag> {
  running = offer.span.overlap(period) else return []
  var tags = List<EarlyTag>()
  for product in plan.products.filter(it => offer.skus.has(it.sku)) {
    // While an offer runs, only a new list price can change the answer.
    days = pieces([], [product], running).map(piece => piece.first)
    for region in offer.regions {
      day = days.first_where(it => regular_price(plan, product, region, it) is none) else continue
      tags.push(EarlyTag { product, region, day, standing: standing(plan, product, region, day) })
    }
  }

  tags
}
