// Why a change to a move's items or claims is refused.
import ./tag { Tag }

// Whether a request conflicts with the records, or is one that only an officer may make.
pub type Kind = conflict | officer_only

pub table Reason     | kind: Kind    | message: Literal {
  unknown_tag        | :conflict     | "This tag isn't on the inventory."
  tag_taken          | :conflict     | "This tag is already on the move's inventory."
  too_many_items     | :conflict     | "The move has as many items as it can hold."
  signed_for         | :conflict     | "An item that someone has signed for stays on the inventory."
  past_pickup        | :officer_only | "Only an officer can change this item now."
  officer_corrected  | :officer_only | "An officer has corrected this item, so only an officer can change it."
  already_signed     | :conflict     | "This item is already in your care."
  already_delivered  | :conflict     | "The family has already signed for this item."
  declared_missing   | :conflict     | "This item stays missing until the family signs for it."
  stored_goods       | :conflict     | "Stored goods leave storage on a from_storage shipment."
  in_storage         | :conflict     | "This item is in storage. If it came, an officer has to transfer it first."
  not_latest         | :conflict     | "Only the latest receipt for each of its items can be voided."
  out_of_order       | :conflict     | "The date is before the last signature that concerns this item."
  nothing_to_deliver | :conflict     | "The delivery has none of this shipment's items."
  not_missing        | :conflict     | "Only a missing item can be claimed."
  already_claimed    | :conflict     | "This item has a standing claim."
  too_late           | :conflict     | "The deadline has passed, so only an officer can file this claim."
  no_open_claim      | :conflict     | "This item has no open claim."
  over_claim         | :conflict     | "That's more than was claimed."
  no_claim           | :conflict     | "This item has no standing claim."
  claim_not_open     | :officer_only | "Only an officer can withdraw a claim that isn't open."
}

pub data Refusal { reason: Reason, tag: Tag? = none }
