// An exception as it's being filled in.
import time { Date }
import ../rules/days { Span, date_of, last_day }
import ../rules/exception { Exception, Scope }
import ../rules/offer { Region }
import ./entry { Mistake, read_day }

// What was chosen is kept while "all" is ticked, in case that's unticked again.
pub data ExceptionForm {
  key id: Int,
  first: Date?,
  last: Date? = none,
  // A date that's mistyped reads as none too, so a blank one can't stand for this.
  is_endless: Bool = false,
  has_all_products: Bool = false,
  skus: List<Text> = [],
  has_all_regions: Bool = true,
  regions: List<Region> = [],
}

pub fn ExceptionForm.of(id: Int, exception: Exception) -> ExceptionForm {
  ExceptionForm {
    id,
    first: date_of(exception.span.first),
    last: if exception.span.last == last_day { none } else { date_of(exception.span.last) },
    is_endless: exception.span.last == last_day,
    has_all_products: exception.skus is :all,
    skus: if exception.skus is :only(skus) { skus } else { [] },
    has_all_regions: exception.regions is :all,
    regions: if exception.regions is :only(regions) { regions } else { [] },
  }
}

// `title` is what a mistake calls it, and `known` has the SKUs that are still in the plan.
pub fn ExceptionForm.read(self, title: Str, known: Set<Text>) -> Exception {
  first = read_day(@first, "the first day of {title}")
  last = if @is_endless { last_day } else { read_day(@last, "the last day of {title}") }
  if last < first {
    fail Mistake { message: "The last day of {title} can't be before its first." }
  }

  chosen: Scope<Text> = if @has_all_products { :all } else { :only(@skus) }
  skus = chosen.keeping(sku => known.has(sku))
    else fail Mistake { message: "Choose at least one product for {title}." }
  if @regions.is_empty() and not @has_all_regions {
    fail Mistake { message: "Choose at least one region for {title}." }
  }

  Exception {
    span: Span { first, last },
    skus,
    regions: if @has_all_regions { :all } else { :only(@regions) },
  }
}
