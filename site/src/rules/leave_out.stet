// The exceptions that take an offer off some losses, and off nothing else.
import ./days { Day, Span, joined }
import ./exception { Exception }
import ./offer { Region }
import ./sweep { Loss }

pub spec fn is_lost(losses: [Loss], sku: Str, region: Region, day: Int) -> Bool {
  losses.any(it => it.product.sku == sku and it.region == region and it.span.has(day))
}

pub spec fn are_exact(exceptions: [Exception], losses: [Loss], today: Day) -> Bool {
  every sku: Text {
    every region: Region {
      every day: Day {
        exceptions.any(it => it.covers(sku, region, day))
          == (day >= today and is_lost(losses, sku, region, day))
      }
    }
  }
}

// Products that lose in the same regions on the same days share one.
pub fn exceptions_for(losses: [Loss], today: Day) -> List<Exception> {
  claim are_exact(result, losses, today)

  runs = joined_runs(runs_ahead(losses, today))
  shared_by_products(shared_by_regions(runs)).sorted_by(it => it.span.first)
}

// Days in a row on which a product loses money in a region.
data Run { sku: Text, region: Region, span: Span }

// The same, with all of the regions that have just those days.
data WideRun { sku: Text, regions: List<Region>, span: Span } where not regions.is_empty()

spec fn has_day(runs: [Run], sku: Str, region: Region, day: Day) -> Bool {
  runs.any(it => it.sku == sku and it.region == region and it.span.has(day))
}

fn runs_ahead(losses: [Loss], today: Day) -> List<Run> {
  claim every sku: Text {
    every region: Region {
      every day: Day {
        has_day(result, sku, region, day) == (day >= today and is_lost(losses, sku, region, day))
      }
    }
  }

  losses.filter(it => it.span.last >= today).map(it => Run {
    sku: it.product.sku,
    region: it.region,
    span: Span { first: max(it.span.first, today), last: it.span.last },
  })
}

fn joined_runs(runs: [Run]) -> List<Run> {
  claim every sku: Text {
    every region: Region {
      every day: Day {
        has_day(result, sku, region, day) == has_day(runs, sku, region, day)
      }
    }
  }

  groups = grouped(runs.map(run => ((run.sku, run.region), run.span)))
  prove every group in groups {
    every day: Day {
      if joined(group.1).any(span => span.has(day)) { has_day(runs, group.0.0, group.0.1, day) }
    }
  }

  groups.flat_map((((sku, region), spans)) => joined(spans).map(span => Run { sku, region, span }))
}

fn shared_by_regions(runs: [Run]) -> List<WideRun> {
  claim every run in runs {
    result.any(it => it.sku == run.sku and it.span == run.span and it.regions.has(run.region))
  }

  claim every wide in result {
    wide.regions.all(region => runs.has(Run { sku: wide.sku, region, span: wide.span }))
  }

  grouped(runs.map(run => ((run.sku, run.span), run.region)))
    .map((((sku, span), regions)) => WideRun {
      sku,
      span,
      regions: Region.all.filter(it => regions.has(it)),
    })
}

fn shared_by_products(runs: [WideRun]) -> List<Exception> {
  claim every sku: Text {
    every region: Region {
      every day: Day {
        result.any(it => it.covers(sku, region, day))
          == runs.any(it => it.sku == sku and it.regions.has(region) and it.span.has(day))
      }
    }
  }

  grouped(runs.map(run => ((run.span, run.regions), run.sku)))
    .map((((span, regions), skus)) => Exception {
      span,
      skus: :only(skus),
      regions: if regions == Region.all { :all } else { :only(regions) },
    })
}

// Each key once, with all of its values.
fn grouped<K: Key + Copy, V: Equal + Copy>(pairs: [(K, V)]) -> List<(K, List<V>)> {
  claim every pair in pairs {
    result.any(group => group.0 == pair.0 and group.1.has(pair.1))
  }

  claim every group in result {
    group.1.size > 0
      and group.1.all(value => pairs.any(pair => pair.0 == group.0 and pair.1 == value))
  }

  var groups = Map<K, List<V>>()
  for i, (key, value) in pairs {
    invariant every pair in pairs[..i] { groups.get(pair.0) is some(values) and values.has(pair.1) }
    invariant every known, values in groups {
      values.size > 0 and values.all(it => pairs.any(pair => pair.0 == known and pair.1 == it))
    }

    groups.get_or_insert(key, []).push(value)
  }

  groups.map((key, values) => (key, values))
}
