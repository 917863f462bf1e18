// Some products, regions and days that an offer leaves out.
import json { Json }
import ./days { Span }
import ./offer { Region }

// `all` also covers those that join the offer later.
pub type Scope<T> = all | only(List<T>)
pub Scope<T: Json> is Json

// One that has no last day lasts until the calendar's.
pub data Exception { span: Span, skus: Scope<Text>, regions: Scope<Region> }
  where skus is not :only([]) and regions is not :only([])

pub Exception is Json

pub fn Exception.has_product(self, sku: Str) -> Bool {
  if @skus is :only(skus) { skus.has(sku) } else { true }
}

pub fn Exception.has_region(self, region: Region) -> Bool {
  if @regions is :only(regions) { regions.has(region) } else { true }
}

pub fn Exception.covers(self, sku: Str, region: Region, day: Int) -> Bool {
  claim result
    == (@span.first <= day <= @span.last
      and (@skus is :all or (@skus is :only(skus) and skus.has(sku)))
      and (@regions is :all or (@regions is :only(regions) and regions.has(region))))

  @span.has(day) and @has_region(region) and @has_product(sku)
}

// Returns none if it names no other product.
pub fn Exception.without_product(self, sku: Str) -> Exception? {
  claim (result is none) == (@skus is :only(skus) and skus.all(it => it == sku))
  claim if result is some(kept) {
    kept.span == @span and kept.regions == @regions and match @skus {
      :all => kept.skus == :all
      :only(skus) => kept.skus == :only(skus.filter(it => it != sku))
    }
  }

  :only(skus) = @skus else return self
  others = skus.filter(it => it != sku)
  if others.is_empty() { none } else { Exception { ..self, skus: :only(others) } }
}

// Returns none if it names none of the known products.
pub fn Exception.among(self, known: Set<Text>) -> Exception? {
  claim if result is some(kept) { kept.span == @span and kept.regions == @regions }
  claim if result is some(kept) and kept.skus is :only(skus) { skus.all(sku => known.has(sku)) }
  claim every sku: Text {
    not known.has(sku) or @has_product(sku) == (result?.has_product(sku) else false)
  }

  :only(skus) = @skus else return self
  kept = skus.filter(sku => known.has(sku))
  if kept.is_empty() { none } else { Exception { ..self, skus: :only(kept) } }
}
