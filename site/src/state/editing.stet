// The offer that's open in the editor.
import uuid
import widgets/toasts
import ../forms/offer_form { OfferForm, read_products }
import ../rules/days { Span }
import ../rules/deal { Kind }
import ../rules/offer { Offer }
import ./preview
import ./saved
import ./viewing

// It stays as it was when the editor opened.
pub var opened: Offer? = none
var last_owner = ""

pub fn open(id: Str) {
  preview.cancel()
  @opened = saved.plan.offer(id)
}

pub fn open_new(span: Span) {
  preview.cancel()
  @opened = Offer {
    id: "{uuid.v4(Random.bytes(16))}",
    name: "",
    owner: @last_owner,
    span,
    deal: :percent_off(10),
    skus: [],
    regions: viewing.regions,
    stacks_with: Kind.all,
  }
}

pub fn close() { @opened = none }

// Fails with the form's mistake. Its products are read again as it's saved, since another tab may
// delete them until then.
pub fn save(draft: OfferForm) {
  offer = draft.read(saved.plan)
  is_saved = await saved.change(
    plan => plan.put_offer(read_products(offer, plan)),
    instead: :change_offer(offer),
  )

  if not is_saved { return }
  viewing.bring_into_view(offer.span, offer.regions)
  @last_owner = offer.owner
  close()
}

pub fn delete(offer: Offer) {
  if not await saved.change(plan => plan.remove_offer(offer.id), instead: :end_offer(offer.id)) {
    return
  }

  if saved.plan.offer(offer.id) is none {
    toasts.show("Deleted {offer.name}. Undo brings it back.")
  } else {
    toasts.show("{offer.name} ended yesterday.")
  }

  close()
}
