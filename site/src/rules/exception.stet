// Some products, regions and days that an offer leaves out.
import json { Json }
import ./days { Span }
import ./offer { Region }

// `all` also covers those that join the offer later.
pub type Scope<T> = all | only(List<T>)
pub Scope<T: Json> is Json

// Returns none if it names nothing that's kept.
pub fn Scope.keeping<T: Copy + Equal>(self, is_kept: fn(T) -> Bool) -> Scope<T>? {
  claim (result is none) == (self is :only(items) and items.all(it => not is_kept(it)))
  claim if result is some(kept) {
    match self {
      :all => kept == :all
      :only(items) => kept == :only(items.filter(it => is_kept(it)))
    }
  }

  :only(items) = self else return :all
  kept = items.filter(it => is_kept(it))
  if kept.is_empty() { none } else { :only(kept) }
}

// One that has no last day lasts until the calendar's.
pub data Exception { span: Span, skus: Scope<Text>, regions: Scope<Region> }
  where skus is not :only([]) and regions is not :only([])

pub Exception is Json

pub fn Exception.has_product(self, sku: Str) -> Bool {
  if @skus is :only(skus) { skus.has(sku) } else { true }
}

pub fn Exception.has_region(self, region: Region) -> Bool {
  if @regions is :only(regions) { regions.has(region) } else { true }
}

pub fn Exception.covers(self, sku: Str, region: Region, day: Int) -> Bool {
  claim result
    == (@span.first <= day <= @span.last
      and (@skus is :all or (@skus is :only(skus) and skus.has(sku)))
      and (@regions is :all or (@regions is :only(regions) and regions.has(region))))

  @span.has(day) and @has_region(region) and @has_product(sku)
}

// Returns none if it names no product that's kept.
pub fn Exception.keeping_products(self, is_kept: fn(Text) -> Bool) -> Exception? {
  claim result?.skus == @skus.keeping(is_kept)
  claim if result is some(kept) { kept.span == @span and kept.regions == @regions }
  claim every sku: Text {
    not is_kept(sku) or @has_product(sku) == (result?.has_product(sku) else false)
  }

  Exception { ..self, skus: try @skus.keeping(is_kept) }
}
