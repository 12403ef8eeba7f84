// Why a change to a move's items or claims is refused.
import ./tag { Tag }

pub table Reason     | message: Literal {
  unknown_tag        | "This tag isn't on the inventory."
  tag_taken          | "This tag is already on the move's inventory."
  too_many_items     | "The move has as many items as it can hold."
  signed_for         | "An item that someone has signed for stays on the inventory."
  officer_corrected  | "An officer has corrected this item, so only an officer can change it."
  already_signed     | "This item is already in your care."
  already_delivered  | "The family has already signed for this item."
  declared_missing   | "This item stays missing until the family signs for it."
  stored_goods       | "Stored goods leave storage on a from_storage shipment."
  in_storage         | "This item is in storage. If it came, an officer has to transfer it first."
  not_latest         | "Only the latest receipt for each of its items can be voided."
  out_of_order       | "The date is before the last signature that concerns this item."
  nothing_to_deliver | "The delivery has none of this shipment's items."
  not_missing        | "Only a missing item can be claimed."
  already_claimed    | "This item has a standing claim."
  too_late           | "The deadline has passed, so only an officer can file this claim."
  no_open_claim      | "This item has no open claim."
  over_claim         | "That's more than was claimed."
  no_claim           | "This item has no standing claim."
  officer_only       | "Only an officer can withdraw a claim that isn't open."
}

pub data Refusal { reason: Reason, tag: Tag? = none }
