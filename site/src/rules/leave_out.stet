// The exceptions that take an offer off some losses, and off nothing else.
import ./days { Day, Span, joined, last_day }
import ./exception { Exception }
import ./offer { Region }
import ./sweep { Loss }

pub spec fn is_lost(losses: [Loss], sku: Str, region: Region, day: Int) -> Bool {
  losses.any(it => it.product.sku == sku and it.region == region and it.span.has(day))
}

pub spec fn are_exact(exceptions: [Exception], losses: [Loss], today: Day) -> Bool {
  every sku: Text {
    every region: Region {
      every day: Day {
        exceptions.any(it => it.covers(sku, region, day))
          == (day >= today and is_lost(losses, sku, region, day))
      }
    }
  }
}

// Products that lose in the same regions on the same days share one.
pub fn exceptions_for(losses: [Loss], today: Day) -> List<Exception> {
  claim are_exact(result, losses, today)

  by_region = grouped(longest_runs(losses, today).map(run => ((run.sku, run.span), run.region)))
  by_product = grouped(
    by_region.map(
      (((sku, span), regions)) => ((span, Region.all.filter(it => regions.has(it))), sku)
    )
  )
  exceptions = by_product.map((((span, regions), skus)) => Exception {
    span,
    skus: :only(skus),
    regions: if regions == Region.all { :all } else { :only(regions) },
  })

  exceptions.sorted_by(it => it.span.first)
}

// Days in a row on which a product loses money in a region.
data Run { sku: Text, region: Region, span: Span }

fn longest_runs(losses: [Loss], today: Day) -> List<Run> {
  ahead = losses.filter(it => it.span.last >= today)
  by_place = grouped(
    ahead.map(
      it => (
        (it.product.sku, it.region),
        Span { first: max(it.span.first, today), last: it.span.last },
      )
    )
  )
  by_place.flat_map((((sku, region), spans)) => joined(spans)
    .map(span => Run { sku, region, span }))
}

// Each key once, with all of its values.
fn grouped<K: Key + Copy, V: Copy>(pairs: [(K, V)]) -> List<(K, List<V>)> {
  var groups = Map<K, List<V>>()
  for (key, value) in pairs { groups.get_or_insert(key, []).push(value) }
  groups.map((key, values) => (key, values))
}
