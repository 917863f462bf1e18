// An offer as it's being filled in, which may not make sense yet.
import time { Date }
import ../rules/days { Day, Span, date_of }
import ../rules/deal { Bundle, Deal, FreeUnits, Percent, Quantity }
import ../rules/offer { Offer }
import ../rules/plan { Plan }
import ../rules/strays { without_strays }
import ./entry { Mistake, Pesos, read_amount, read_day }
import ./exception_form { ExceptionForm }

pub table Style | label: Str {
  percent_off   | "Percent off"
  pesos_off     | "Pesos off"
  special_price | "Special price"
  free_units    | "Multibuy, like 3×2"
  bundle        | "Multibuy, like 2 for $99"
}

// Each style has its own amount, so that "$30 off" can't turn into a price of $30 unnoticed.
pub data DealForm {
  style: Style,
  percent: Int? = none,
  pesos_off: Pesos? = none,
  special_price: Pesos? = none,
  bundle_price: Pesos? = none,
  size: Int? = 3,
  paid: Int? = 2,
}

// The fields that can't be mistyped are edited straight in `offer`.
pub data OfferForm {
  offer: Offer,
  first: Date?,
  last: Date?,
  deal: DealForm,
  exceptions: List<ExceptionForm>,
}

pub fn OfferForm.new(offer: Offer) -> OfferForm {
  (first, last) = (date_of(offer.span.first), date_of(offer.span.last))
  exceptions =
    List.filled_by(offer.exceptions.size, i => ExceptionForm.of(i + 1, offer.exceptions[i]))
  OfferForm { offer, first, last, deal: deal_form(offer.deal), exceptions }
}

// It starts on the offer's first day that isn't past.
pub fn OfferForm.add_exception(edit self, today: Day) {
  first = if @first is some(date) and date > date_of(today) { date } else { date_of(today) }
  @exceptions.push(ExceptionForm { id: (@exceptions.last()?.id else 0) + 1, first })
}

fn deal_form(deal: Deal) -> DealForm {
  match deal {
    :percent_off(percent) => DealForm { style: :percent_off, percent }
    :pesos_off(amount) => DealForm { style: :pesos_off, pesos_off: Pesos.units(amount) }
    :special_price(price) => DealForm { style: :special_price, special_price: Pesos.units(price) }
    :free_units(group) => DealForm { style: :free_units, size: group.size, paid: group.paid }
    :bundle(group) => DealForm {
      style: :bundle,
      size: group.size,
      bundle_price: Pesos.units(group.price),
    }
  }
}

pub fn OfferForm.read(self, plan: Plan) -> Offer {
  if @offer.name.is_blank() { fail Mistake { message: "Give the offer a name." } }
  Offer { ..@read_terms(plan), name: @offer.name.trim(), owner: @offer.owner.trim() }
}

// Reads all but its name and its owner, which stay as they were typed.
pub fn OfferForm.read_terms(self, plan: Plan) -> Offer {
  (first, last) = (read_day(@first, "the first day"), read_day(@last, "the last day"))
  if last < first {
    fail Mistake { message: "The last day can't be before the first." }
  }

  deal = @deal.read()
  skus = read_products(@offer, plan).skus
  if @offer.regions.is_empty() { fail Mistake { message: "Choose at least one region." } }
  known = plan.skus()
  Offer {
    ..@offer,
    span: Span { first, last },
    deal,
    skus,
    exceptions: List.filled_by(
      @exceptions.size,
      i => @exceptions[i].read("exception {i + 1}", known),
    ),
  }
}

// Another tab may have deleted some of its products since they were chosen.
pub fn read_products(offer: Offer, plan: Plan) -> Offer {
  without_strays(offer, plan) else fail Mistake { message: "Choose at least one product." }
}

pub fn OfferForm.mistake(self, plan: Plan) -> Text? {
  _ = @read(plan) catch mistake { return mistake.message }
  none
}

fn DealForm.read(self) -> Deal {
  match @style {
    :percent_off => :percent_off(@read_percent())
    :pesos_off => :pesos_off(read_amount(@pesos_off, "the pesos off"))
    :special_price => :special_price(read_amount(@special_price, "the special price"))
    :free_units => :free_units(@read_free_units())
    :bundle =>
      :bundle(Bundle { size: @read_size(), price: read_amount(@bundle_price, "their price") })
  }
}

fn DealForm.read_percent(self) -> Percent {
  if @percent is some(percent) and 1 <= percent <= 100 { return percent }
  fail Mistake { message: "Enter a whole percent, from 1 to 100." }
}

fn DealForm.read_size(self) -> Quantity {
  if @size is some(size) and 2 <= size <= 999 { return size }
  fail Mistake { message: "A multibuy takes from 2 to 999 units." }
}

fn DealForm.read_free_units(self) -> FreeUnits {
  size = @read_size()
  if @paid is some(paid) and 1 <= paid < size { return FreeUnits { size, paid } }
  fail Mistake { message: "Shoppers have to pay for at least one unit, and fewer than they take." }
}

test "a form gives back the deal that it was opened with" (deal: Deal) {
  is_zero = deal is :pesos_off(0) | :special_price(0) | :bundle(Bundle { price: 0, .. })
  if is_zero {
    expect deal_form(deal).read() fails Mistake { .. }
  } else {
    expect deal_form(deal).read() == deal
  }
}
